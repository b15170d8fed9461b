// One answer.
import ../../src/answers
import ./reply_text { ReplyText }
import ./shell { Shell }

view AnswerScreen(id: Text) at "/answers/{id}" in Shell {
  live answer = await Server.answers.one(id)

  <title>{@answer.title}</title>
  <header>
    <hgroup>
      <h1>{@answer.title}</h1>
      <p class="row topics">
        for topic in @answer.topics { <a class="badge" href="/?topic={topic}">{topic}</a> }
      </p>
    </hgroup>
  </header>
  if @answer.versions.last() is some(version) {
    <article class="card stack"><ReplyText text={version.text}/></article>
  }
}
