// What a maintainer uses to take a version back.
import calls
import editing { Draft }
import icons { Icon }
import locale
import widgets/dialog
import ../../share/same_words { bare_words }
import ../../src/answers { AnswerPage, ShownMark, ShownVersion }
import ../../src/marking

// The fields `misleading` and `correction`, which the form for a fix has too. That passes its
// `new_reply`, if it's about to make a version.
pub view MarkFields(versions: [ShownVersion], ticked: Int? = none, new_reply: Str? = none) {
  <fieldset name="misleading">
    <legend>"Which versions were misleading?"</legend>
    for version in versions.reversed() if version.mark is none {
      <label>
        <input
          type="checkbox"
          name="misleading"
          value="{version.number}"
          checked={ticked == version.number}
        />
        "Version {version.number}, sent to {version.reached.with_noun("conversation", "conversations")}"
      </label>
    }
    <SameWords versions={versions} new_reply={new_reply}/>
  </fieldset>
  <div>
    <label>"Correction" <textarea name="correction"></textarea></label>
    <small class="muted">
      "Helpers paste this into each conversation, so write it to the person who asked."
    </small>
  </div>
}

view SameWords(versions: [ShownVersion], new_reply: Str?) {
  live groups = unmarked_by_words(versions)

  for words, numbers in @groups key numbers[0] {
    has_new_reply = new_reply is some(reply) and bare_words(reply) == words
    names = if has_new_reply { numbers + ["{versions.size + 1} (your new reply)"] } else { numbers }
    if names.size > 1 {
      <p class="alert">
        "Versions {locale.list(names)} have the same words, so they're marked together."
      </p>
    }
  }
}

// The numbers of the versions that have no mark, under their words.
fn unmarked_by_words(versions: [ShownVersion]) -> Map<Text, List<Text>> {
  var groups = Map<Text, List<Text>>()
  for version in versions {
    if version.mark is none {
      groups.get_or_insert(bare_words(version.text), []).push("{version.number}")
    }
  }

  groups
}

pub view MarkButton(answer: AnswerPage, number: Int) {
  var is_open = false

  <button class="small" on.click={@is_open = true}>
    <Icon name={icons.flag}/>"Mark as misleading"
  </button>
  if @is_open {
    <dialog.Dialog aria-label="Take back bad advice" on.close={@is_open = false}>
      // allow(unchecked-edit): This only adds marks, and is refused if a version already has one.
      <form
        on.submit={
          await Server.marking.mark(answer.id, form)
          @is_open = false
        }
      >
        <h2>"Take back bad advice"</h2>
        <MarkFields versions={answer.versions} ticked={number}/>
        <footer>
          <button type="button" on.click={@is_open = false}>"Cancel"</button>
          <button class="primary">"Ask helpers to correct it"</button>
        </footer>
      </form>
    </dialog.Dialog>
  }
}

// Each mark is changed by itself, so this warns him of the others that have its correction.
fn kept_elsewhere(mark: ShownMark, versions: [ShownVersion]) -> Text? {
  numbers = versions
    .filter(it => {
      it.number != mark.number
        and it.mark is some(other)
        and bare_words(other.correction) == bare_words(mark.correction)
    })
    .map(it => "{it.number}")

  match numbers {
    [] => none
    [number] => "Version {number} has the same correction, and will keep it."
    else => "Versions {locale.list(numbers)} have the same correction, and will keep it."
  }
}

pub view MarkActions(mark: ShownMark, versions: [ShownVersion]) {
  var is_rewording = false
  live decision = calls.deciding_on(mark)
  live warning = kept_elsewhere(mark, versions)

  fn unmark() {
    var detail = "Its correction will be taken off every helper's list."
    if @warning is some(warning) { detail += " {warning}" }
    is_sure = await dialog.confirm(
      "Was version {mark.number} marked by mistake?",
      detail: detail,
      accept: "Remove the mark",
      is_destructive: true,
    )
    if is_sure { await Server.marking.unmark(@decision.seen) }
  }

  <div class="row">
    <button class="small" on.click={@is_rewording = true}>"Edit the correction"</button>
    <button class="small ghost" on.click={await unmark()}>"It wasn't misleading"</button>
  </div>
  if @is_rewording {
    <RewordDialog mark={mark} warning={@warning} on.close={@is_rewording = false}/>
  }
}

view RewordDialog(mark: ShownMark, warning: Str?, on.close) {
  var draft = Draft.of(mark.correction)

  <dialog.Dialog aria-label="The correction for version {mark.number}" on.close={on.close()}>
    <form
      edits={edit @draft}
      key={mark.number}
      on.submit={
        await Server.marking.reword(mark.answer_id, mark.number, form)
        on.close()
      }
    >
      <h2>"The correction for version {mark.number}"</h2>
      if warning is some(words) { <p class="alert warning">{words}</p> }
      <div><label>"Correction" <textarea value={edit @draft} required></textarea></label></div>
      <label>
        <input type="checkbox" name="marks_again"/>
        "Conversations that were already followed up need this too"
      </label>
      <footer>
        <button type="button" on.click={on.close()}>"Cancel"</button>
        <button class="primary">"Save"</button>
      </footer>
    </form>
  </dialog.Dialog>
}

pub view RetireButton(answer: AnswerPage) {
  live decision = calls.deciding_on(answer.current)

  fn retire() {
    is_sure = await dialog.confirm(
      "Retire this answer?",
      detail: "It won't be offered any more, and its history is kept. If its current version was misleading, you can then mark that too.",
      accept: "Retire it",
    )
    if is_sure {
      await Server.marking.set_retired(answer.id, @decision.seen, true)
    }
  }

  if answer.is_retired {
    <button
      class="ghost"
      on.click={await Server.marking.set_retired(answer.id, @decision.seen, false)}
    >
      <Icon name={icons.archive_restore}/>
      "Offer it again"
    </button>
  } else {
    <button class="ghost" on.click={await retire()}><Icon name={icons.archive}/>"Retire"</button>
  }
}
