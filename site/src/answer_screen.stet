// One answer: the version that's being read, and the list of them all.
import icons { Icon }
import locale
import ../../src/answers { AnswerPage, ShownMark, ShownVersion }
import ../../src/conversations
import ./batch_list { BatchList }
import ./marking_forms { MarkActions, MarkButton, RetireButton }
import ./reply_text { Changes, ReplyText }
import ./shell { Shell }
import ./use_form { UseForm }
import ./version_history { VersionHistory }

view AnswerScreen(
  id: Text,
  version: Int? = none,
  conversation: Text? = none,
) at "/answers/{id}" in Shell {
  live answer = await Server.answers.one(id)
  live known_reference = await Server.conversations.reference_of(conversation)

  <title>{@answer.title}</title>
  <AnswerHeader answer={@answer}/>
  <Reader
    answer={@answer}
    version={version}
    suggestion={@known_reference else ""}
    key={conversation else ""}
  />
}

view Reader(answer: AnswerPage, version: Int?, suggestion: Str) {
  // This doesn't follow the answer, so that the text can't change just as a helper goes to use it.
  var reading = version else answer.current
  live shown = answer.versions.first_where(it => it.number == @reading)

  <div class="with-aside">
    <div class="stack">
      if @shown is some(chosen) {
        <Notice answer={answer} version={chosen} on.show_current={@reading = answer.current}/>
        if chosen.mark is some(mark) {
          <MarkNotice answer={answer} mark={mark} key={chosen.number}/>
        }
        <article class="card stack">
          <VersionText answer={answer} version={chosen} key={chosen.number}/>

          // This has no key, so that her typing and her saves outlast a move to another version.
          <UseForm answer={answer} version={chosen} suggestion={suggestion}/>
        </article>
        <BatchList mark={chosen.mark} key={chosen.number}/>
      } else {
        <p class="empty">"This answer has no version {@reading}."</p>
      }
    </div>
    <VersionHistory answer={answer} reading={edit @reading}/>
  </div>
}

view AnswerHeader(answer: AnswerPage) {
  <header>
    <hgroup>
      <h1>{answer.title}</h1>
      <p class="row topics">
        for topic in answer.topics { <a class="badge" href="/?topic={topic}">{topic}</a> }
      </p>
    </hgroup>
    if answer.may_mark { <RetireButton answer={answer}/> }
    if answer.may_revise {
      <a class="button" href="/answers/{answer.id}/fix">
        <Icon name={icons.pencil}/>"Fix this answer"
      </a>
    }
  </header>
}

// Says why this isn't the version to send, if it isn't.
view Notice(answer: AnswerPage, version: ShownVersion, on.show_current) {
  if answer.is_retired {
    <p class="alert warning" role="status">
      "This answer has been retired, so please don't send it."
    </p>
  } else if version.number != answer.current {
    <div class="alert warning notice" role="status">
      <p>"You're reading version {version.number}, and there's a newer one."</p>
      <button class="small end" on.click={on.show_current()}>
        "Show version {answer.current}"
      </button>
    </div>
  }
}

view VersionText(answer: AnswerPage, version: ShownVersion) {
  var shows_changes = false
  live previous = answer.versions.first_where(it => it.number + 1 == version.number)
  live is_offered = version.number == answer.current and not answer.is_retired

  <div class="row">
    <h2>"Version {version.number}"</h2>
    if answer.may_mark and version.mark is none and not @is_offered {
      <MarkButton answer={answer} number={version.number}/>
    }
    if @previous is not none {
      <label class="end">
        <input type="checkbox" role="switch" checked={edit @shows_changes}/>
        "Show what changed"
      </label>
    }
  </div>
  if @shows_changes and @previous is some(earlier) {
    <Changes before={earlier.text} after={version.text}/>
  } else {
    <ReplyText text={version.text}/>
  }
}

view MarkNotice(answer: AnswerPage, mark: ShownMark) {
  <div class="correction stack" role="status">
    <div class="row">
      <strong>"This version is misleading"</strong>
      <small class="muted end">"Marked by {mark.maintainer}, {locale.date_time(mark.at)}"</small>
    </div>
    <ReplyText text={mark.correction}/>
    if mark.wording is some(wording) {
      verb = if wording.is_rewording { "Reworded" } else { "Written" }
      <small class="muted">"{verb} by {wording.author}, {locale.date_time(wording.at)}"</small>
    }
    if answer.may_mark {
      <MarkActions mark={mark} versions={answer.versions}/>
    }
  </div>
}
