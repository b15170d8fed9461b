// The first screen, where a helper looks for an answer.
import icons { Icon }
import ../../src/library { Listing }
import ./shell { Shell }
import ./signs { SignedText, with_signs }

view LibraryScreen(edit search: Text = "", edit topic: Text = "") at "/" in Shell {
  live found = await Server.library.find(@search)
  live topics = await Server.library.topics()
  live on_topic = @found.filter(answer => @topic.is_empty() or answer.topics.has(@topic))
  live shown = @on_topic.filter(answer => not answer.is_retired)
  live retired = @on_topic.filter(answer => answer.is_retired)

  <title>"Library"</title>
  <header>
    <hgroup>
      <h1>"Library"</h1>
      <p>"Ready-made replies to the questions that keep coming up."</p>
    </hgroup>
    <a class="button" href="/answers/new"><Icon name={icons.plus}/>"Add an answer"</a>
  </header>
  <div class="stack">
    <input
      type="search"
      class="search"
      aria-label="Search the library"
      placeholder="What are they asking about?"
      value={edit @search}
      autofocus
    />
    if not @topics.is_empty() { <TopicFilter topics={@topics} chosen={edit @topic}/> }
  </div>
  if @on_topic.is_empty() {
    <p class="empty">
      if @search.is_blank() and @topic.is_empty() {
        "There are no answers yet. Start with the one that you've typed most often."
      } else {
        "No answer matches that. Try fewer words, or add it yourself."
      }
    </p>
  }
  <ul class="answers">
    for answer in @shown { <AnswerCard answer={answer}/> }
  </ul>
  if not @retired.is_empty() {
    <section>
      <h2>"Retired"</h2>
      <ul class="list retired">
        for answer in @retired { <li><a href="/answers/{answer.id}">{answer.title}</a></li> }
      </ul>
    </section>
  }
}

view TopicFilter(topics: [Text], edit chosen: Text) {
  <div class="topics" role="group" aria-label="Topics">
    <button class="small" aria-pressed={@chosen.is_empty()} on.click={@chosen = ""}>
      "All topics"
    </button>
    for topic in topics {
      <button class="small" aria-pressed={@chosen == topic} on.click={@chosen = topic}>
        {topic}
      </button>
    }
  </div>
}

view AnswerCard(answer: Listing) {
  <li class="card">
    <h2><a href="/answers/{answer.id}">{answer.title}</a></h2>
    <p class="excerpt muted"><SignedText text={with_signs(answer.excerpt)}/></p>
    <div class="row">
      for topic in answer.topics { <span class="badge">{topic}</span> }
      <small class="muted end">
        if answer.use_count == 0 {
          "Not used yet"
        } else {
          "Used {answer.use_count.with_noun("time", "times")}"
        }
      </small>
    </div>
  </li>
}
