// The screens for writing an answer.
import editing { Draft }
import router
import text_search
import widgets/combobox { Option }
import ../../src/answers
import ../../src/library
import ../../src/writing { Content }
import ./layout { Field }
import ./marking_forms { MarkFields }
import ./reply_text { Changes, ReplyText }
import ./shell { Shell }

view NewAnswerScreen() at "/answers/new" in Shell {
  var draft = Draft<Content>.blank()

  <title>"Add an answer"</title>
  <header><h1>"Add an answer"</h1></header>
  <div class="columns editor">
    <form
      edits={edit @draft}
      key={1}
      on.submit={
        id = await Server.writing.add(form)
        router.push("/answers/{id}")
      }
    >
      <ContentFields content={edit @draft}/>
      <footer>
        <button type="button" on.click={router.push("/")}>"Cancel"</button>
        <button class="primary">"Add to the library"</button>
      </footer>
    </form>
    <aside class="card stack">
      <h2>"Preview"</h2>
      if @draft.text.text().is_blank() { <p class="muted">"Your reply will appear here."</p> }
      <ReplyText text={@draft.text.text()}/>
    </aside>
  </div>
}

view FixAnswerScreen(id: Text) at "/answers/{id}/fix" in Shell {
  live saved = await Server.writing.content_to_fix(id)
  live answer = await Server.answers.one(id)
  var draft = Draft.of(@saved)
  live is_rewritten = @draft.text.text() != @saved.text

  <title>"Fix an answer"</title>
  <header>
    <hgroup>
      <h1>"Fix an answer"</h1>
      <p>"Changing the reply makes a new version. The earlier ones are kept."</p>
    </hgroup>
  </header>
  <div class="columns editor">
    <form
      edits={edit @draft}
      key={id}
      on.submit={
        await Server.writing.revise(id, form)
        router.push("/answers/{id}")
      }
    >
      <ContentFields content={edit @draft}/>
      <Field
        label="What changed (optional)"
        name="note"
        autocomplete="off"
        disabled={not @is_rewritten}
      />
      if @answer.may_mark and @answer.versions.any(version => version.mark is none) {
        <div class="card stack">
          <hgroup>
            <h2>"Did it mislead anyone?"</h2>
            <p class="muted">"Leave this blank if the old advice did no harm."</p>
          </hgroup>
          <MarkFields
            versions={@answer.versions}
            new_reply={if @is_rewritten { some(@draft.text.text()) } else { none }}
          />
        </div>
      }
      <footer>
        <button type="button" on.click={router.push("/answers/{id}")}>"Cancel"</button>
        <button class="primary">"Save"</button>
      </footer>
    </form>
    <aside class="card stack">
      if @is_rewritten {
        <h2>"Your changes"</h2>
        <Changes before={@saved.text} after={@draft.text.text()}/>
      } else {
        <h2>"The reply as it stands"</h2>
        <ReplyText text={@saved.text}/>
      }
    </aside>
  </div>
}

view ContentFields(edit content: Draft<Content>) {
  <Field label="Question" value={edit @content.title} required autocomplete="off"/>
  <TopicsField topics={edit @content.topics}/>
  <div>
    <label>"Reply" <textarea class="reply" value={edit @content.text} required></textarea></label>
    <small class="muted">
      "Helpers copy this exactly as it's typed. Put code between backticks."
    </small>
  </div>
}

view TopicsField(edit topics: Draft<List<Text>>) {
  var typed = ""
  live known = Server.library.topics()
  live offered = @known.map(all => all.filter(it => text_search.contains(it, @typed)).map(option))

  <div class="stack topics">
    <label for="topics">"Topics"</label>
    <combobox.MultiSelect
      id="topics"
      allows_custom={true}
      no_options=""
      placeholder="Type one, then Enter"
      chosen={@topics.map(topic => option(topic.text()))}
      options={@offered}
      on.search={@typed = value}
      on.change={@topics.set(value.map(chosen => copy chosen.value))}
    />
  </div>
}

fn option(topic: Text) -> Option { Option { value: topic, label: topic } }
