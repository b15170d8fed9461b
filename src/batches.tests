import calls { Edit, Seen }
import tasks
import test_tabs { BrowserTab, css }
import server/scenarios { TestClient, becomes_true, kill, start, wait }
import ./account
import ./answers
import ./corrections
import ./handovers
import ./helpers {
  Scene, add_fixed_answer, ask_about, choose_all, first_due, first_use, follow_ups_in, hand_to,
  id_of, joined, mailed, mark_again, mark_misleading, new_helper, new_maintainer, quiet_point,
  remove_mark, reword_correction, send_to, set_up_correction, tick_first, to_correct,
}
import ./main { play }
import ./progress
import ./references { conversation_id }
import ./uses

with scenarios, test_tabs

// Most of these tests begin with three conversations on Ann's list, and another on Bo's.
fn set_up_lists() -> Scene { set_up_correction(anns: ["#41", "#42", "#43"], bos: ["#50"]) }

// The id of a second answer, whose version 1 is marked.
fn add_bad_answer(maintainer: TestClient) -> Text {
  id = add_fixed_answer(maintainer, "Full disk")
  mark_misleading(maintainer, id, 1, "That frees nothing.")
  id
}

fn open_page(person: TestClient, answer_id: Str) -> BrowserTab {
  person.open_tab("/answers/{answer_id}?version=1")
}

fn listed(tab: BrowserTab) -> List<Text> { tab.texts(css(".batch .reference")) }

// ## The list

test "a misleading version lists only the reader's own conversations" {
  play(() => {
    Scene { ann, bo, mo, id } = set_up_lists()
    wait(3h)
    tab = open_page(ann, id)
    expect tab.texts(css(".batch h2")) == ["3 conversations for you to correct"]
    expect tab.texts(css(".batch li"))
      == ["#41", "#42", "#43"].map(it => "{it} Sent by ann 3 hours ago")
    expect listed(open_page(bo, id)) == ["#50"]
    for person in [new_helper("cy"), mo] { expect open_page(person, id).count(css(".batch")) == 0 }

    tab.click("Read version 2")
    expect tab.count(css(".batch")) == 0
    tab.click("Read version 1")
    tab.click("#42")
    expect tab.address() == "/conversations/{conversation_id("#42")}"
  })
}

test "it's in the order of her list, and leaves out where the version is someone else's" {
  play(() => {
    Scene { ann, bo, mo, id } = set_up_lists()
    other = add_bad_answer(mo)
    for number in [43, 42] { _ = send_to(ann, "#{number}", other) }
    _ = send_to(bo, "#41", other)
    expect listed(open_page(ann, other)) == ["#42", "#43"]
    expect listed(open_page(bo, id)) == ["#50"] and to_correct(bo) == ["#50", "#41"]
  })
}

test "a conversation shows everyone's sendings, and any other correction that it needs" {
  play(() => {
    Scene { ann, bo, mo, id } = set_up_lists()
    _ = send_to(bo, "#41", id)
    _ = send_to(bo, "#42", add_bad_answer(mo))
    wait(3h)
    expect open_page(ann, id).texts(css(".batch li")) == [
      "#41 Sent by ann 3 hours ago, and by bo 3 hours ago",
      "#42 Sent by ann 3 hours ago It needs this correction too Version 1 of Full disk, sent by bo 3 hours ago That frees nothing.",
      "#43 Sent by ann 3 hours ago",
    ]
  })
}

test "on a phone, every sending can be read" {
  play(() => {
    (ann, bo, mo) = (new_helper("annabel"), new_helper("bonifacio"), new_maintainer("mo"))
    id = add_fixed_answer(mo)
    for sender in [copy ann, copy bo, copy ann] { _ = send_to(sender, "#41", id) }
    _ = send_to(bo, "#41", add_bad_answer(mo))
    mark_misleading(mo, id, 1, "Don't delete it.")
    wait(3h)
    tab = open_page(ann, id)
    tab.resize(390, 800)
    expect tab.texts(css(".batch small")) == [
      "Sent by annabel 3 hours ago, and by bonifacio 3 hours ago, and by annabel 3 hours ago",
      "Version 1 of Full disk, sent by bonifacio 3 hours ago",
    ]
    expect not tab.overflows_horizontally(css(".batch small"))
    expect tab.bounding_boxes(css(".batch time")).all(box => box.x + box.width <= 390.0)
  })
}

test "no screen with a tick cuts off any part of what it would clear, however long" {
  set_time_limit(2m)
  play(() => {
    (ann, bo, mo) = (new_helper("ann"), new_helper("bo"), new_maintainer("mo"))
    _ = bo.send(Server.account.rename(Edit.of(bo.send(Server.account.me()).name, "W".repeat(100))))
    (id, other) = (add_fixed_answer(mo), add_fixed_answer(mo, "W".repeat(150)))
    reference: records.Reference = "W".repeat(500)
    for answer_id in [copy id, copy other] {
      _ = send_to(ann, reference, answer_id)
      for _ in 0..4 { _ = send_to(bo, reference, answer_id) }
      mark_misleading(
        mo,
        answer_id,
        1,
        "{"W".repeat(300)}\n```{"W".repeat(300)}\n{"W".repeat(300)}",
      )
    }

    tab = open_page(ann, id)
    history: Text = "/conversations/{conversation_id(reference)}"
    for address in [tab.address(), "/corrections", history] {
      tab.visit(address)
      for width in [320, 390, 1280] {
        tab.resize(width, 800)
        expect tab.count(css(":is(.batch, .task) time")) == 10
        expect not tab.overflows_horizontally(css("html, .batch, .task, :is(.batch, .task) *"))
      }
    }
  })
}

test "the list follows what others do" {
  play(() => {
    Scene { ann, bo, mo, id } = set_up_lists()
    (anns, bos) = (open_page(ann, id), open_page(bo, id))
    _ = tick_first(ann)
    hand_to(mo, "bo", only: ["#43"])
    wait(15s)
    expect listed(anns) == ["#42"] and listed(bos) == ["#43", "#50"]
  })
}

// ## The save

fn shown_to(person: TestClient, answer_id: Str) -> BatchDue {
  person.send(Server.batches.for_version(answer_id, 1)).shown
}

test "each follow-up has every correction that its conversation needed" {
  play(() => {
    Scene { ann, bo, mo, id } = set_up_lists()
    _ = send_to(bo, "#42", add_bad_answer(mo))
    expect ann.send(Server.batches.follow_up(shown_to(ann, id)))
      == Outcome { ticked: 3, changed: 0 }
    expect follow_ups_in(mo, "#41") == ["ann: Don't delete it."]
    expect follow_ups_in(mo, "#42") == ["ann: Don't delete it. That frees nothing."]
    expect to_correct(ann).is_empty() and to_correct(bo) == ["#50"]
  })
}

test "nobody ticks what's on another's list, though they could tick it singly" {
  play(() => {
    Scene { ann, bo, mo, id } = set_up_lists()
    ticking = Server.batches.follow_up(shown_to(ann, id))
    for person in [copy bo, copy mo] { expect person.send(ticking).ticked == 0 }
    expect joined("new").send(ticking) fails e and e.kind is :forbidden
    hand_to(mo, "bo", only: ["#42"])
    expect ann.send(ticking) == Outcome { ticked: 2, changed: 0 }
    expect to_correct(bo) == ["#42", "#50"]
  })
}

test "a conversation that's sent back twice is ticked once, and a new one not at all" {
  play(() => {
    Scene { ann, mo, id, .. } = set_up_lists()
    shown = shown_to(ann, id)
    _ = send_to(ann, "#44", id)
    twice = BatchDue { ..shown, conversation_ids: shown.conversation_ids + shown.conversation_ids }
    expect ann.send(Server.batches.follow_up(twice)) == Outcome { ticked: 3, changed: 0 }
    expect follow_ups_in(mo, "#41").size == 1 and to_correct(ann) == ["#44"]
  })
}

test "one that has come to need something that she wasn't shown is skipped" {
  play(() => {
    Scene { ann, bo, mo, id } = set_up_lists()
    (other, unmarked) = (add_bad_answer(mo), add_fixed_answer(mo, "No memory"))
    _ = send_to(bo, "#41", other)
    _ = send_to(bo, "#42", unmarked)
    earlier_tick =
      mo.send(Server.corrections.follow_up(Seen.of(ann.send(Server.corrections.mine())[1].due)))
    _ = send_to(ann, "#42", id)
    shown = shown_to(ann, id)
    match each(0..4) {
      0 => _ = send_to(bo, "#42", id)
      1 => _ = send_to(bo, "#42", other)  // She was shown that correction, but only for #41.
      2 => mark_misleading(mo, unmarked, 1, "That's not it.")
      else => mo.send(Server.corrections.undo(earlier_tick))
    }

    expect ann.send(Server.batches.follow_up(shown)) == Outcome { ticked: 2, changed: 1 }
    expect to_correct(ann) == ["#42"]
  })
}

test "none is ticked if the correction has been reworded or marked again" {
  play(() => {
    Scene { ann, mo, id, .. } = set_up_lists()
    shown = shown_to(ann, id)
    if each(false, true) {
      mark_again(mo, id, 1)
    } else {
      reword_correction(mo, id, 1, "Restore it.")
    }

    expect ann.send(Server.batches.follow_up(shown)) == Outcome { ticked: 0, changed: 3 }
    expect to_correct(ann).size == 3
  })
}

test "one that has only come to need less is still ticked" {
  play(() => {
    Scene { ann, bo, mo, id } = set_up_lists()
    bos_use = send_to(bo, "#42", add_bad_answer(mo)).use_id
    shown = shown_to(ann, id)
    _ = bo.send(Server.uses.strike_out(bos_use))
    expect ann.send(Server.batches.follow_up(shown)) == Outcome { ticked: 3, changed: 0 }
    expect follow_ups_in(mo, "#42") == ["ann: Don't delete it."]
  })
}

test "when several tick at once, each conversation gets one follow-up, and is counted once" {
  play(() => {
    Scene { ann, bo, mo, id } = set_up_lists()
    _ = send_to(bo, "#42", id)
    (anns, bos, single) = (shown_to(ann, id), shown_to(bo, id), first_due(ann))
    var told = List<Int>()
    simulate(only: [], () => {
      told = tasks.map_index(3, i => match i {
        0 => ann.send(Server.batches.follow_up(anns)).ticked
        1 => bo.send(Server.batches.follow_up(bos)).ticked
        else => if mo.post_call(Server.corrections.follow_up(single)).status() == 200 {
          1
        } else {
          0
        }
      })
    })

    saved = [41, 42, 43, 50].map(number => follow_ups_in(mo, "#{number}"))
    expect saved.all(it => it.size == 1)
    expect told == ["ann", "bo", "mo"].map(name => saved.count(it => it[0].starts_with(name)))
  })
}

test "they're saved whole and once, even if the server crashes or its disk fails" {
  play(() => {
    Scene { ann, mo, id, .. } = set_up_lists()
    ticking = Server.batches.follow_up(shown_to(ann, id))
    same_call = ann.with_header("idempotency-key", "all")
    _ = simulate(() => same_call.post_call(ticking))
    expect same_call.send(ticking) == Outcome { ticked: 3, changed: 0 }
    for number in 41..=43 { expect follow_ups_in(mo, "#{number}").size == 1 }
  })
}

// ## The button

const button = "I've followed up in all of these"

fn tick_all(tab: BrowserTab) {
  tab.click(button)
  tab.click("Tick off")
}

fn figures(maintainer: TestClient) -> List<Text> {
  retractions = maintainer.send(Server.progress.overview()).retractions
  retractions.map(it => "{it.corrected} of {it.reached}")
}

test "Ann is asked first, and then ticks off her three" {
  play(() => {
    Scene { ann, bo, mo, id } = set_up_lists()
    (since, tab) = (quiet_point(), open_page(ann, id))
    expect not open_page(mo, id).is_visible(button)
    tab.click(button)
    expect tab.is_visible("Tick off 3 conversations?")
    expect tab.is_visible("Follow-ups can only be undone one at a time.")
    tab.click("Cancel")
    expect to_correct(ann).size == 3

    tick_all(tab)
    expect tab.is_visible("Ticked off 3 conversations.") and tab.count(css(".batch")) == 0
    expect to_correct(ann).is_empty() and to_correct(bo) == ["#50"] and mailed(since).is_empty()
    expect mo.open_tab("/progress").texts(css(".retraction p")) == ["3 of 4 corrected"]
  })
}

test "another answer's conversation stays, and a follow-up is undone singly" {
  play(() => {
    Scene { ann, mo, id, .. } = set_up_lists()
    _ = send_to(ann, "#60", add_bad_answer(mo))
    tab = open_page(ann, id)
    expect listed(tab) == ["#41", "#42", "#43"]
    tick_all(tab)
    expect to_correct(ann) == ["#60"] and follow_ups_in(mo, "#42") == ["ann: Don't delete it."]

    tab.visit("/conversations/{conversation_id("#42")}")
    tab.click("Undo this follow-up")
    expect to_correct(ann) == ["#42", "#60"] and listed(open_page(ann, id)) == ["#42"]
  })
}

test "a conversation that got it twice is ticked once, and a struck-out one isn't" {
  play(() => {
    Scene { ann, mo, id, .. } = set_up_lists()
    wait(1h)
    _ = send_to(ann, "#41", id)
    use_id = first_use(ann, "#43")
    _ = ann.send(Server.uses.strike_out(use_id))
    wait(2h)
    tab = open_page(ann, id)
    expect tab.texts(css(".batch li"))
      == ["#41 Sent by ann 3 hours ago, and by ann 2 hours ago", "#42 Sent by ann 3 hours ago"]
    tick_all(tab)
    expect tab.is_visible("Ticked off 2 conversations.")
    expect follow_ups_in(mo, "#41").size == 1 and follow_ups_in(mo, "#43").is_empty()
  })
}

test "a taker's ticks end his handover and his request" {
  play(() => {
    Scene { ann, bo, mo, id } = set_up_lists()
    hand_to(mo, "bo", only: ["#43"])
    ask_about(bo, "#43")
    wait(3h)
    tab = open_page(bo, id)
    expect listed(open_page(ann, id)) == ["#41", "#42"]
    expect tab.texts(css(".batch li"))
      == ["#43 Sent by ann 3 hours ago", "#50 Sent by bo 3 hours ago"]
    tick_all(tab)
    expect tab.is_visible("Ticked off 2 conversations.") and to_correct(ann) == ["#41", "#42"]
    expect not mo.send(Server.progress.overview()).waiting.any(it => it.needs_someone)

    mark_again(mo, id, 1)
    expect to_correct(ann) == ["#41", "#42", "#43"] and to_correct(bo) == ["#50"]
  })
}

// Her page hears of Mo's changes either while she's being asked, or while her save is on its way.
test "those that have left her list are skipped, and aren't counted" {
  play(() => {
    (Scene { ann, mo, id, .. }, cy, is_sent) = (set_up_lists(), new_helper("cy"), each(false, true))
    tab = open_page(ann, id)
    tab.click(button)
    if is_sent { confirm_slowly(tab) }
    _ = mo.send(Server.corrections.follow_up(first_due(ann)))
    hand_to(mo, "cy", only: ["#42"])
    if not is_sent {
      expect becomes_true(15s, () => listed(tab) == ["#43"])
      tab.click("Tick off")
    }

    expect becomes_true(20s, () => tab.is_visible("Ticked off 1 conversation."))
    wait(10s)
    expect follow_ups_in(mo, "#41") == ["mo: Don't delete it."] and to_correct(cy) == ["#42"]
    expect follow_ups_in(mo, "#43") == ["ann: Don't delete it."] and figures(mo) == ["2 of 4"]
  })
}

fn confirm_slowly(tab: BrowserTab) {
  tab.set_network(:late_request(8s))
  tab.click("Tick off")
  tab.set_network(:ok)
}

test "she's told if none was left" {
  play(() => {
    (Scene { ann, mo, id, .. }, is_sent) = (set_up_lists(), each(false, true))
    tab = open_page(ann, id)
    tab.click(button)
    if is_sent { confirm_slowly(tab) }
    for _ in 0..3 { _ = mo.send(Server.corrections.follow_up(first_due(ann))) }
    if not is_sent {
      expect becomes_true(15s, () => listed(tab).is_empty())
      tab.click("Tick off")
    }

    expect becomes_true(20s, () => {
      tab.is_visible("None of those was left on your list, so nothing was ticked off.")
    })

    wait(10s)
    expect ann.send(Server.corrections.my_latest()).is_empty()
  })
}

test "she's told the number even if she has moved on while it was being saved" {
  play(() => {
    Scene { ann, id, .. } = set_up_lists()
    tab = open_page(ann, id)
    tab.click(button)
    confirm_slowly(tab)
    expect tab.is_disabled(button)
    tab.click(each("Read version 2", "Library"))
    expect becomes_true(20s, () => tab.is_visible("Ticked off 3 conversations."))
    wait(10s)
  })
}

test "what arrives while she's being asked isn't ticked, and the next question says so" {
  play(() => {
    Scene { ann, bo, mo, id } = set_up_lists()
    tab = open_page(ann, id)
    tab.click(button)
    _ = send_to(bo, "#42", add_bad_answer(mo))
    hand_to(mo, "ann", only: ["#50"])
    expect becomes_true(15s, () => listed(tab).size == 4)
    tab.click("Tick off")
    expect tab.has_text(css("body"), "Ticked off 2 conversations. Skipped 1 conversation ")
    expect listed(tab) == ["#42", "#50"]

    tab.click(button)
    expect tab.is_visible("Tick off 2 conversations?")
    expect tab.has_text(css("dialog"), "Something has been added or reworded")
    expect tab.has_text(css("dialog"), "the other corrections shown for 1 conversation.")
    tab.click("Tick off")
    expect to_correct(ann).is_empty()
  })
}

fn is_warned(tab: BrowserTab) -> Bool {
  wait(15s)
  tab.click(button)
  found = tab.has_text(css("dialog"), "added or reworded")
  tab.click("Cancel")
  found
}

test "the question says once that the correction was reworded, but not that the list shrank" {
  play(() => {
    Scene { ann, mo, id, .. } = set_up_lists()
    tab = open_page(ann, id)
    _ = tick_first(ann)
    expect not is_warned(tab)
    reword_correction(mo, id, 1, "Restore it.")
    expect is_warned(tab)
    expect not is_warned(tab)
  })
}

test "it warns of a mark that was removed and made again, though her list was empty in between" {
  play(() => {
    Scene { ann, mo, id, .. } = set_up_lists()
    tab = open_page(ann, id)
    remove_mark(mo, id, 1)
    expect becomes_true(15s, () => listed(tab).is_empty())
    mark_misleading(mo, id, 1, "Restore it from a backup.")
    expect is_warned(tab)
    expect not is_warned(tab)
  })
}

test "it warns when hers are handed away and she's handed others, but not when one merely goes" {
  play(() => {
    (Scene { ann, bo, mo, id }, _) = (set_up_lists(), new_helper("cy"))
    for number in 51..=52 { _ = send_to(bo, "#{number}", id) }
    tab = open_page(ann, id)
    hand_to(mo, "cy", only: ["#41"])
    expect not is_warned(tab)
    for number in 42..=43 { hand_to(mo, "cy", only: ["#{number}"]) }
    expect becomes_true(15s, () => listed(tab).is_empty())
    hand_to(mo, "ann", only: ["#50", "#51", "#52"])
    expect is_warned(tab) and listed(tab) == ["#50", "#51", "#52"]
  })
}

// What happens while Ann has version 1's page open.
type Turn =
  | word(is_first_wording: Bool)  // This marks the version if it has no mark.
  | unmark
  | hand(is_all: Bool, is_to_ann: Bool)
  | send_to_41(is_by_ann: Bool)
  | reopen
  | press

type Turns = List<Turn> where it.size <= 8

// Each sending that the button would clear, with its correction.
fn to_clear(person: TestClient, answer_id: Str) -> List<Text> {
  person.send(Server.batches.for_version(answer_id, 1)).tasks.flat_map(item => {
    item.due.corrections.flat_map(correction => {
      correction.sendings.map(
        it => "{item.reference} {it.at} {correction.marked_step} {correction.text}"
      )
    })
  })
}

fn take_turn(scene: Scene, turn: Turn) {
  Scene { ann, bo, mo, id } = scene
  is_marked = mo.send(Server.answers.one(id)).versions[0].mark is not none
  match turn {
    :word(is_first_wording) => {
      words: records.Correction = if is_first_wording { "Don't delete it." } else { "Restore it." }
      if is_marked {
        reword_correction(mo, id, 1, words)
      } else {
        mark_misleading(mo, id, 1, words)
      }
    }
    :unmark => if is_marked { remove_mark(mo, id, 1) }
    :hand(is_all, is_to_ann) => if is_marked {
      waiting = choose_all(mo)
      chosen = if is_all { waiting[..] } else { waiting[..1] }
      mo.send(Server.handovers.hand_over(chosen, id_of(mo, if is_to_ann { "ann" } else { "bo" })))
    }
    :send_to_41(is_by_ann) => _ = send_to(if is_by_ann { ann } else { bo }, "#41", id)
    :reopen | :press => {}
  }
}

fn check_warnings(turns: [Turn]) {
  play(() => {
    scene = set_up_lists()
    tab = open_page(scene.ann, scene.id)
    var there_all_along = to_clear(scene.ann, scene.id)
    for turn in turns + [Turn.press] {
      take_turn(scene, turn)
      wait(15s)
      now = to_clear(scene.ann, scene.id)
      there_all_along.retain(it => now.has(it))
      if turn is :reopen {
        tab.reload()
        there_all_along = now
      } else if turn is :press and not now.is_empty() {
        expect is_warned(tab) == (there_all_along.size < now.size)
        there_all_along = now
      }
    }
  })
}

test "it warns just if something hasn't been there since she opened or pressed" (turns: Turns) {
  set_time_limit(5m)
  check_warnings(turns)
}

test "it warns if she opened with nothing to correct, or if something went and came back" {
  match each(0..4) {
    0 => check_warnings([:unmark, :reopen, :word(true)])
    1 => check_warnings([:hand(true, false), :reopen, :hand(false, true)])
    2 => check_warnings([:word(false), :word(true)])
    else => check_warnings([:hand(false, false), :hand(false, true)])
  }
}

test "it warns of a rewording that came after she read the correction, but before her list did" {
  play(() => {
    scene = set_up_lists()
    tab = scene.ann.open_tab("/answers/{scene.id}")
    tab.set_network(:late_request(8s), only: "batches/for_version")
    tab.click("Read version 1")
    expect tab.has_text(css(".correction"), "Don't delete it.") and listed(tab).is_empty()
    take_turn(scene, :word(false))
    expect is_warned(tab)
  })
}

test "she's told the right number even if the reply was lost at first" {
  play(() => {
    Scene { ann, id, .. } = set_up_lists()
    tab = open_page(ann, id)
    tab.click(button)
    tab.set_network(:lost_reply(1))
    tab.click("Tick off")
    expect becomes_true(40s, () => tab.is_visible("Ticked off 3 conversations."))
  })
}

test "one press ticks off 1,000, and they outlast a restart" {
  set_time_limit(5m)
  play(() => {
    Scene { ann, mo, id, .. } = set_up_lists()
    for number in 1..=997 { _ = send_to(ann, "ticket {number}", id) }
    tab = open_page(ann, id)
    expect tab.texts(css(".batch h2")) == ["1,000 conversations for you to correct"]
    expect listed(tab).size == 1000
    tick_all(tab)
    expect tab.is_visible("Ticked off 1,000 conversations.")
    tab.close()
    kill()
    start([])
    expect to_correct(ann).is_empty()
    expect mo.open_tab("/progress").texts(css(".retraction p")) == ["1,000 of 1,001 corrected"]
  })
}
