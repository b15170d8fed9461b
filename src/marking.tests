import test_tabs { BrowserTab, css }
import server/scenarios { TestClient, becomes_true, checkpoint, move_clock, wait }
import ./helpers {
  Scene, add_answer, add_fixed_answer, mark_again, mark_misleading, mark_on, new_helper,
  new_maintainer, remove_mark, reword_correction, rewrite, send_to, set_up_correction, tick_first,
  to_correct,
}
import ./main { play }
import ./writing { Content }

with scenarios

// Returns the id of an answer whose versions have these texts.
fn add_versions(maintainer: TestClient, texts: [records.AnswerText]) -> Text {
  id = add_answer(maintainer, "Slow build", texts[0])
  for text in texts[1..] { rewrite(maintainer, id, text) }
  id
}

// Each version's correction, oldest first, or "" if it has none.
fn corrections(reader: TestClient, id: Str) -> List<Text> {
  reader.send(Server.answers.one(id)).versions
    .map(version => Text(version.mark?.correction else ""))
}

test "a helper can't take anything back, even her own answer" {
  play(() => {
    (ann, mo) = (new_helper("ann"), new_maintainer("mo"))
    id = add_fixed_answer(ann)
    expect mark_misleading(ann, id, 1, "Don't.") fails e
      and e.message == "Only a maintainer can do that."
    saved = ann.send(Server.writing.content_to_fix(id))
    fix = Edit.of(saved, Content { ..saved, text: "Upgrade." })
    expect ann.send(Server.writing.revise(id, fix, "", [1], "Don't.")) fails e
      and e.kind is :forbidden

    mark_misleading(mo, id, 1, "Don't.")
    expect reword_correction(ann, id, 1, "Do.") fails e and e.kind is :forbidden
    expect remove_mark(ann, id, 1) fails e and e.kind is :forbidden
    expect ann.send(Server.marking.set_retired(id, Seen.of(2), true)) fails e
      and e.kind is :forbidden
    expect corrections(ann, id) == ["Don't.", ""]
  })
}

test "the current version can only be misleading while its answer is retired" {
  play(() => {
    mo = new_maintainer("mo")
    id = add_fixed_answer(mo)
    expect mo.send(Server.marking.mark(id, [1, 2], "Don't.")) fails e
      and e.message.contains("can't offer")
    expect corrections(mo, id) == ["", ""]

    mo.send(Server.marking.set_retired(id, Seen.of(2), true))
    mark_misleading(mo, id, 2, "Don't.")
    expect mo.send(Server.marking.set_retired(id, Seen.of(2), false)) fails e
      and e.message.contains("can't offer")
    rewrite(mo, id, "Upgrade.")
    expect mo.send(Server.marking.set_retired(id, Seen.of(2), false)) fails e
      and e.code == "changed_elsewhere"
    mo.send(Server.marking.set_retired(id, Seen.of(3), false))
  })
}

test "misleading words can't come back as a new version" {
  play(() => {
    (ann, mo) = (new_helper("ann"), new_maintainer("mo"))
    id = add_fixed_answer(ann)
    mark_misleading(mo, id, 1, "Don't.")
    expect rewrite(ann, id, each("Delete the cache.\n", "\u{a0}Delete the cache.")) fails e
      and e.message.contains("same words as version 1")
  })
}

test "a maintainer on an old screen doesn't overwrite or remove another's correction" {
  play(() => {
    (mo, mel) = (new_maintainer("mo"), new_maintainer("mel"))
    id = add_fixed_answer(mo)
    mark_misleading(mel, id, 1, "Don't.")
    expect mark_misleading(mo, id, 1, "Never.") fails e
      and e.message.contains("already been marked")
    seen = mark_on(mo, id, 1)
    reword_correction(mel, id, 1, "It loses data.")
    expect mo.send(Server.marking.unmark(Seen.of(seen))) fails e and e.code == "changed_elsewhere"
    expect corrections(mo, id) == ["It loses data.", ""]
  })
}

test "an old screen doesn't remove a mark that was made again, even if the clock was set back" {
  play(() => {
    (mo, mel) = (new_maintainer("mo"), new_maintainer("mel"))
    id = add_fixed_answer(mo)
    move_clock(-30s)
    mark_misleading(mel, id, 1, "Don't.")
    unmarking = Server.marking.unmark(Seen.of(mark_on(mo, id, 1)))
    mark_again(mel, id, 1)
    expect mo.send(unmarking) fails e and e.code == "changed_elsewhere"
  })
}

// ## Through the page

test "a maintainer fixes an answer and marks earlier versions in one save" with test_tabs {
  play(() => {
    mo = new_maintainer("mo")
    id = add_fixed_answer(mo)
    _ = send_to(new_helper("ann"), "#41", id, 2)
    tab = mo.open_tab("/answers/{id}/fix")
    tab.type("Reply", "Upgrade.")
    tab.click("Version 2, sent to 1 conversation")
    tab.click("Save")
    expect tab.is_visible("Write the correction that helpers should pass on.")
    expect corrections(mo, id) == ["", ""]

    tab.type("Correction", "Pruning doesn't help.")
    tab.click("Save")
    expect tab.texts(css(".versions .row"))
      == ["Version 3 Current", "Version 2 Misleading", "Version 1"]
    expect corrections(mo, id) == ["", "Pruning doesn't help.", ""]
  })
}

test "a fix that has a correction for no version is refused, and what he typed stays"
    with test_tabs {
  play(() => {
    mo = new_maintainer("mo")
    id = add_fixed_answer(mo)
    tab = mo.open_tab("/answers/{id}/fix")
    tab.type("Reply", "Upgrade.")
    tab.type("Correction", "Pruning doesn't help.")
    tab.click("Save")
    expect tab.has_text(css("main form"), "Tick the versions that this correction is for.")
    expect tab.value("Reply") == "Upgrade." and corrections(mo, id) == ["", ""]
  })
}

test "a maintainer marks an old version, edits the correction, and removes it" with test_tabs {
  play(() => {
    (ann, mo) = (new_helper("ann"), new_maintainer("mo"))
    id = add_fixed_answer(mo)
    expect not ann.open_tab("/answers/{id}?version=1").is_visible("Mark as misleading")
    tab = mo.open_tab("/answers/{id}")
    expect not tab.is_visible("Mark as misleading")
    tab.click("Read version 1")
    tab.click("Mark as misleading")
    tab.type("Correction", "Dno't.")
    tab.click("Ask helpers to correct it")
    tab.click("Edit the correction")
    tab.type("Correction", "Don't.")
    tab.click("Save")
    expect tab.texts(css(".correction .reply-text")) == ["Don't."]

    tab.click("It wasn't misleading")
    tab.click("Remove the mark")
    expect corrections(mo, id) == ["", ""]
  })
}

test "a retired answer is set apart, until it's offered again" with test_tabs {
  play(() => {
    mo = new_maintainer("mo")
    tab = mo.open_tab("/answers/{add_fixed_answer(mo)}")
    tab.click("Retire")
    tab.click("Retire it")
    expect tab.is_visible("Mark as misleading") and not tab.is_visible("Record and copy")
    tab.click("Library")
    expect tab.count(css(".answers li")) == 0 and tab.texts(css(".retired li")) == ["Slow build"]
    tab.click("Slow build")
    tab.click("Offer it again")
    expect tab.is_visible("Record and copy")
  })
}

test "a use that a mark overtakes is recorded, but she's warned and nothing is copied"
    with test_tabs {
  play(() => {
    (ann, mo) = (new_helper("ann"), new_maintainer("mo"))
    id = add_answer(mo, "Slow build", "Delete the cache.")
    tab = ann.open_tab("/answers/{id}")
    tab.type("Where are you sending it?", "#41")
    tab.set_network(:late_request(2s))
    tab.click("Record and copy")
    rewrite(mo, id, "Prune the cache.")
    mark_misleading(mo, id, 1, "Don't.")
    expect becomes_true(10s, () => tab.has_text(css("article"), "now on your list to correct"))
    expect tab.copied() is none
    expect tab.texts(css(".reach")) == ["Sent to 0 conversations", "Sent to 1 conversation"]
  })
}

test "a use that a retirement overtakes is recorded, but nothing is copied" with test_tabs {
  play(() => {
    (ann, mo) = (new_helper("ann"), new_maintainer("mo"))
    id = add_answer(mo, "Slow build", "Delete the cache.")
    tab = ann.open_tab("/answers/{id}")
    tab.type("Where are you sending it?", "#41")
    tab.set_network(:late_request(2s))
    tab.click("Record and copy")
    mo.send(Server.marking.set_retired(id, Seen.of(1), true))
    expect becomes_true(10s, () => tab.has_text(css("article"), "Version 1 was recorded for #41."))
    expect tab.copied() is none
  })
}

test "her confirmation says if the answer has been retired since" with test_tabs {
  play(() => {
    (ann, mo) = (new_helper("ann"), new_maintainer("mo"))
    id = add_fixed_answer(mo)
    tab = ann.open_tab("/answers/{id}")
    tab.type("Where are you sending it?", "#41")
    tab.click("Record and copy")
    expect tab.is_visible("Copy the text")
    mo.send(Server.marking.set_retired(id, Seen.of(2), true))
    expect becomes_true(15s, () => {
      tab.is_visible("Version 2 was recorded for #41. This answer has been retired.")
    })

    expect not tab.is_visible("Copy the text") and to_correct(ann).is_empty()
  })
}

test "text is only handed out while it may be sent, whenever that changes" with test_tabs {
  play(() => {
    (ann, mo) = (new_helper("ann"), new_maintainer("mo"))
    id = add_fixed_answer(mo)
    (is_marked, is_retired) = (each(false, true), each(false, true))
    (may_send, changes_at) = (not is_marked and not is_retired, each(0s, 20s, 40s))
    tab = ann.open_tab("/answers/{id}?version=1")
    tab.type("Where are you sending it?", "#41")
    for now in [0s, 20s, 40s] {
      if now == 20s {
        tab.set_network(:late_request(2s))
        tab.click(css("article form button"))
      }

      if now == changes_at {
        if is_marked { mark_misleading(mo, id, 1, "Don't.") }
        mo.send(Server.marking.set_retired(id, Seen.of(2), is_retired))
      }

      wait(20s)
    }

    expect tab.has_text(css("article"), "Version 1 was recorded for #41.")
    expect (tab.copied() == "Delete the cache.") == (may_send or changes_at == 40s)
    expect tab.is_visible("Copy the text") == may_send
    expect tab.has_text(css("article"), "ready to paste") == may_send
  })
}

// ## Versions that have the same words

test "marking a version marks those of its answer that have the same words" with test_tabs {
  play(() => {
    (ann, bo, mo) = (new_helper("ann"), new_helper("bo"), new_maintainer("mo"))
    id = add_versions(mo, ["Delete the cache.", "Wait.", "Delete the cache.\n", "Prune the cache."])
    _ = send_to(ann, "#7", id, 3)
    _ = send_to(bo, "#8", id, 2)
    _ = send_to(bo, "#9", add_fixed_answer(mo, "Full disk"))
    (tab, since) = (mo.open_tab("/answers/{id}?version=1"), checkpoint())
    tab.click("Mark as misleading")
    notes = tab.texts(css("fieldset p"))
    tab.type("Correction", "Don't.")
    tab.click("Ask helpers to correct it")
    wait(1m)
    expect corrections(mo, id) == ["Don't.", "", "Don't.", ""]
    expect notes == ["Versions 1 and 3 have the same words, so they're marked together."]
    expect to_correct(ann) == ["#7"] and since.outgoing_calls("MAIL ann@example.com").size == 1
    expect to_correct(bo).is_empty() and since.outgoing_calls("MAIL bo@example.com").is_empty()

    tab.click("Read version 3")
    tab.click("It wasn't misleading")
    tab.click("Remove the mark")
    expect to_correct(ann).is_empty() and corrections(mo, id) == ["Don't.", "", "", ""]
  })
}

test "words that are on offer can only be marked along with a fix" with test_tabs {
  play(() => {
    mo = new_maintainer("mo")
    id = add_versions(mo, ["Delete the cache.", "Wait.", "Delete the cache."])
    expect mark_misleading(mo, id, 1, "Don't.") fails e
      and e.message.contains("same words as version 1")
    expect corrections(mo, id) == ["", "", ""]

    tab = mo.open_tab("/answers/{id}/fix")
    tab.type("Reply", "Prune the cache.")
    tab.click("Version 1, sent to 0 conversations")
    notes = tab.texts(css("fieldset p"))
    tab.type("Correction", "Don't.")
    tab.click("Save")
    expect corrections(mo, id) == ["Don't.", "", "Don't.", ""]
    expect notes == ["Versions 1 and 3 have the same words, so they're marked together."]
    expect tab.texts(css(".versions .row"))[0] == "Version 4 Current"
  })
}

test "a version that's already marked keeps its mark, and reopens nothing" with test_tabs {
  play(() => {
    (ann, mo) = (new_helper("ann"), new_maintainer("mo"))
    id = add_versions(mo, ["Delete it.", "\u{a0}Delete it.", "Delete it. ", "delete it."])
    _ = send_to(ann, "#41", id)
    mark_misleading(mo, id, 3, "Don't.")
    expect corrections(mo, id) == ["Don't.", "Don't.", "Don't.", ""]
    _ = tick_first(ann)
    for number in 2..=3 { remove_mark(mo, id, number) }
    wait(1m)
    (was, since) = (mark_on(mo, id, 1), checkpoint())
    expect mo.open_tab("/answers/{id}/fix").texts(css("fieldset p"))
      == ["Versions 2 and 3 have the same words, so they're marked together."]
    mark_misleading(mo, id, 2, "Never.")
    wait(1m)
    expect corrections(mo, id) == ["Don't.", "Never.", "Never.", ""] and mark_on(mo, id, 1) == was
    expect to_correct(ann).is_empty() and since.outgoing_calls("MAIL ann@example.com").is_empty()
  })
}

test "a retired answer's new reply is marked too if it has the same words" with test_tabs {
  play(() => {
    mo = new_maintainer("mo")
    id = add_fixed_answer(mo)
    mo.send(Server.marking.set_retired(id, Seen.of(2), true))
    tab = mo.open_tab("/answers/{id}/fix")
    expect tab.count(css("fieldset p")) == 0
    tab.type("Reply", "Delete the cache. ")
    tab.click("Version 1, sent to 0 conversations")
    notes = tab.texts(css("fieldset p"))
    tab.type("Correction", "Don't.")
    tab.click("Save")
    expect corrections(mo, id) == ["Don't.", "", "Don't."]
    expect notes
      == ["Versions 1 and 3 (your new reply) have the same words, so they're marked together."]
  })
}

test "versions that have the same words can also both be chosen" {
  play(() => {
    mo = new_maintainer("mo")
    id = add_versions(mo, ["Delete it.", "Wait.", "Delete it.", "Wait.", "Delete it.", "Prune."])
    mo.send(Server.marking.mark(id, [3, 2, 1], "Don't."))
    expect corrections(mo, id) == ["Don't.", "Don't.", "Don't.", "Don't.", "Don't.", ""]
  })
}

// ## Whose words a correction has

// The lines that say who marked version 1 and worded its correction.
fn credits(reader: TestClient, id: Str) -> List<Text> {
  reader.open_tab("/answers/{id}?version=1").texts(css(".correction small"))
}

test "the page shows who reworded a correction, and when" with test_tabs {
  play(() => {
    Scene { ann, mo, id, .. } = set_up_correction()
    mel = new_maintainer("mel")
    _ = tick_first(ann)
    wait(2h)
    (tab, since) = (mel.open_tab("/answers/{id}?version=1"), checkpoint())
    tab.click("Edit the correction")
    tab.type("Correction", "Restore it.")
    tab.click("Save")
    wait(10m)
    expect credits(mo, id)
      == ["Marked by mo, Mar 1, 2027, 9:00 AM", "Reworded by mel, Mar 1, 2027, 11:00 AM"]
    expect to_correct(ann).is_empty() and since.outgoing_calls("MAIL ann@example.com").is_empty()
  })
}

test "the credits follow any two edits, whether they reword it, mark it again or neither"
    with test_tabs {
  play(() => {
    Scene { mo, id, .. } = set_up_correction()
    mel = new_maintainer("mel")
    var marked = "mo, Mar 1, 2027, 9:00 AM", worded = "Written by {marked}"
    var words: Correction = "Don't delete it.", has_two_lines = false
    for (editor, stamp) in [
      (mel, "mel, Mar 1, 2027, 10:00 AM"),
      (copy mo, "mo, Mar 1, 2027, 11:00 AM"),
    ] {
      (rewords, marks_again) = (each(false, true), each(false, true))
      if rewords { words = "Again: {words}" }
      wait(1h)
      reword_correction(editor, id, 1, words, marks_again: marks_again)
      if rewords { worded = "Reworded by {stamp}" }
      if marks_again { marked = stamp }
      has_two_lines = has_two_lines or rewords or marks_again
    }

    expect credits(mo, id)
      == if has_two_lines { ["Marked by {marked}", worded] } else { ["Marked by {marked}"] }
  })
}

// ## Corrections that several versions have

// What he's told of other versions, before he rewords the open one's correction or removes its
// mark.
fn told_of_others(tab: BrowserTab) -> Text {
  var told = List<Text>()
  for button in ["Edit the correction", "It wasn't misleading"] {
    tab.click(button)
    sentences = tab.texts(css("dialog p")).join(" ").split('.').list().map(it => Text(it.trim()))
    told.push(sentences.filter(it => it.contains("same correction")).join(""))
    tab.click("Cancel")
  }

  expect told[0] == told[1]
  copy told[0]
}

test "before a correction is changed, he's told which other versions keep it" with test_tabs {
  play(() => {
    mo = new_maintainer("mo")
    id = add_versions(mo, ["One.", "Two.", "Three.", "Four.", "Five."])
    mo.send(Server.marking.mark(id, [1, 2, 3], "Run reset --hard"))
    mark_misleading(mo, id, 4, "Ignore that.")
    tab = mo.open_tab("/answers/{id}?version=4")
    expect told_of_others(tab) == ""
    tab.click("Read version 2")
    expect told_of_others(tab) == "Versions 1 and 3 have the same correction, and will keep it"

    tab.click("Edit the correction")
    tab.type("Correction", "Run stash")
    tab.click("Save")
    expect corrections(mo, id)
      == ["Run reset --hard", "Run stash", "Run reset --hard", "Ignore that.", ""]
    tab.click("Read version 1")
    expect told_of_others(tab) == "Version 3 has the same correction, and will keep it"
  })
}

table Advice   | text: Str {
  reset        | "Run reset --hard"
  spaced_reset | "Run reset --hard\n"
  stash        | "Run stash"
}

type Marks = List<Advice?> where 1 <= it.size <= 5

test "he's told of just the answer's other versions that have those words" (marks: Marks)
    with test_tabs {
  play(() => {
    mo = new_maintainer("mo")
    mark_misleading(mo, add_fixed_answer(mo, "Full disk"), 1, "Run stash")
    id = add_versions(mo, List.filled_by(marks.size + 1, i => "Try {i}."))
    for i, mark in marks {
      if mark is some(advice) { mark_misleading(mo, id, i + 1, advice.text) }
    }

    tab = mo.open_tab("/answers/{id}")
    for i, mark in marks {
      advice = mark else continue
      var keeping = List<Int>()
      for j, other in marks {
        if j != i and other is some(it) and (it is :stash) == (advice is :stash) {
          keeping.push(j + 1)
        }
      }

      tab.click("Read version {i + 1}")
      expect told_of_others(tab).replace(",", "").words().list().filter_map(it => it.to_int())
        == keeping
    }
  })
}
