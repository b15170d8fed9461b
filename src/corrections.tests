import calls { Edit }
import tasks
import test_tabs { css }
import server/scenarios { TestClient, becomes_true, move_clock, wait }
import ./helpers {
  Scene, add_fixed_answer, first_due, give_role, mark_again, mark_misleading, new_helper,
  new_maintainer, reword_correction, send_to, set_up_correction, tick_first, to_correct,
}
import ./main { play }
import ./marking
import ./progress
import ./uses

with scenarios

test "one tick clears a thread, whichever of its links each helper recorded" {
  pull = "https://code.example/o/r/pull/7"
  (anns, bos): (records.Reference, records.Reference) = each(
    ("{pull}", "{pull}#discussion_r123"),
    ("{pull}", "{pull}#pullrequestreview-5"),
    ("{pull}", "{pull}#commitcomment-1"),
    ("{pull}", "{pull}#issue-5"),
    ("https://forum.example/t/Größe", "https://forum.example/t/Gr%c3%b6%c3%9fe"),
    ("https://bücher.example/t/7", "http://www.Bücher.example/t/7/"),
  )

  play(() => {
    Scene { ann, bo, id, .. } = set_up_correction()
    _ = tick_first(ann)
    _ = send_to(ann, anns, id)
    _ = send_to(bo, bos, id)
    _ = tick_first(ann)
    expect to_correct(bo).is_empty()
  })
}

test "a follow-up doesn't cover a version that's marked later" {
  play(() => {
    Scene { ann, mo, .. } = set_up_correction()
    other = add_fixed_answer(mo, "Full disk")
    _ = send_to(ann, "#41", other)
    _ = tick_first(ann)
    expect to_correct(ann).is_empty()
    mark_misleading(mo, other, 1, "That frees nothing.")
    expect first_due(ann).value.corrections.map(it => copy it.text) == ["That frees nothing."]
  })
}

test "a follow-up doesn't cover bad advice that's sent after it" {
  play(() => {
    Scene { ann, bo, id, .. } = set_up_correction()
    _ = tick_first(ann)
    _ = send_to(bo, "#41", id)
    expect to_correct(bo) == ["#41"] and to_correct(ann).is_empty()
  })
}

test "two links that differ in case each need their own tick, however they're written" {
  play(() => {
    Scene { ann, id, .. } = set_up_correction()
    _ = tick_first(ann)
    site = each("chat.example", "https://chat.example/größe")
    for thread in ["aB", "Ab"] { _ = send_to(ann, "{site}/{thread}", id) }
    _ = tick_first(ann)
    expect to_correct(ann) == ["{site}/Ab"]
  })
}

test "a link that was mistyped and struck out isn't the one to go back to" {
  play(() => {
    Scene { ann, mo, id, .. } = set_up_correction()
    _ = tick_first(ann)
    _ = ann.send(
      Server.uses.strike_out(send_to(ann, "http://www.code.example/7#note_1", id).use_id)
    )
    _ = send_to(ann, "https://code.example/7#note_2", id)
    expect to_correct(ann) == ["https://code.example/7#note_2"]
    expect mo.send(Server.progress.overview()).waiting.map(it => copy it.reference)
      == to_correct(ann)
  })
}

test "a tick from an old screen doesn't clear a correction that wasn't on it" {
  play(() => {
    Scene { ann, bo, mo, id } = set_up_correction()
    other = add_fixed_answer(mo, "Full disk")
    _ = send_to(bo, "#41", other)
    seen = first_due(ann)
    match each(0..4) {
      0 => mark_misleading(mo, other, 1, "That frees nothing.")
      1 => reword_correction(mo, id, 1, "Restore it.")
      2 => mark_again(mo, id, 1)
      else => _ = send_to(bo, "#41", id)
    }

    expect ann.send(Server.corrections.follow_up(seen)) fails e
      and e.message.contains("Read it again")
    expect to_correct(ann) == ["#41"]
  })
}

// The server's time stands still while its clock catches up, so both uses are stamped alike.
test "an old tick doesn't clear the same advice sent again, even if the clock was set back" {
  play(() => {
    Scene { ann, id, .. } = set_up_correction()
    _ = tick_first(ann)
    move_clock(-30s)
    _ = send_to(ann, "#41", id)
    ticking = Server.corrections.follow_up(first_due(ann))
    _ = ann.send(ticking)
    _ = send_to(ann, "#41", id)
    expect ann.send(ticking) fails e and e.message.contains("Read it again")
    expect to_correct(ann) == ["#41"]
  })
}

test "of several helpers who tick one conversation at once, one succeeds for them all" {
  play(() => {
    Scene { ann, bo, id, .. } = set_up_correction()
    team = [ann, bo, new_helper("cy")]
    for person in team[1..] { _ = send_to(person, "#41", id) }
    ticking = Server.corrections.follow_up(first_due(team[0]))
    simulate(only: [], () => {
      replies = tasks.map_index(team.size, i => team[i].post_call(ticking))
      expect replies.count(reply => reply.status() == 200) == 1
      expect replies.count(reply => reply.contains("no longer needs correcting")) == 2
    })

    for person in team { expect to_correct(person).is_empty() }
  })
}

test "a use that races with its version's mark is listed, whichever comes first" {
  play(() => {
    (ann, mo) = (new_helper("ann"), new_maintainer("mo"))
    id = add_fixed_answer(mo)
    simulate(only: [], () => {
      _ = tasks.map_index(2, i => {
        if i == 0 { _ = send_to(ann, "#41", id) } else { mark_misleading(mo, id, 1, "Don't.") }
      })
    })

    expect to_correct(ann) == ["#41"]
  })
}

test "a tick is saved once, even if the server crashes or its disk fails" {
  play(() => {
    Scene { ann, .. } = set_up_correction()
    ticking = Server.corrections.follow_up(first_due(ann))
    same_call = ann.with_header("idempotency-key", "tick")
    _ = simulate(() => same_call.post_call(ticking))
    follow_up_id = same_call.send(ticking)
    expect to_correct(ann).is_empty()
    ann.send(Server.corrections.undo(follow_up_id))
    expect to_correct(ann) == ["#41"]
  })
}

test "a helper who sent nothing to a conversation can't tick it, or undo a tick" {
  play(() => {
    Scene { ann, bo, mo, id } = set_up_correction()
    ticking = Server.corrections.follow_up(first_due(ann))
    expect bo.send(ticking) fails e and e.kind is :not_found
    _ = bo.send(Server.uses.strike_out(send_to(bo, "#41", id).use_id))
    expect bo.send(ticking) fails e and e.kind is :forbidden

    undoing = Server.corrections.undo(ann.send(ticking))
    expect bo.send(undoing) fails e and e.kind is :not_found
    mo.send(undoing)
    expect to_correct(ann) == ["#41"]
  })
}

// ## Through the page

test "a helper sees only where she sent a misleading version, and ticks it off" with test_tabs {
  play(() => {
    Scene { ann, bo, id, .. } = set_up_correction()
    _ = send_to(ann, " https://code.example/issues/7", id)
    _ = send_to(ann, "#41", id)
    _ = send_to(ann, "got the good one", id, 2)
    _ = send_to(bo, "Bo's", id)
    _ = ann.send(Server.uses.strike_out(send_to(ann, "never sent", id).use_id))
    tab = ann.open_tab("/corrections")
    expect tab.texts(css(".task h2")) == ["#41", "code.example/issues/7"]
    expect tab.texts(css("nav .badge")) == ["2"]
    expect tab.attribute("Open the conversation", "href") == "https://code.example/issues/7"

    tab.click("I've followed up in #41")
    expect tab.texts(css(".task h2")) == ["code.example/issues/7"]
    expect tab.texts(css("nav .badge")) == ["1"] and tab.texts(css("aside a")) == ["#41"]
    tab.click("I've followed up in https://code.example/issues/7")
    expect tab.is_visible("Nobody is waiting for a correction from you.")
    expect tab.texts(css("aside a")) == ["code.example/issues/7", "#41"]
    expect tab.count(css("nav .badge")) == 0
  })
}

fn recently_followed_up(person: TestClient) -> List<Text> {
  person.open_tab("/corrections").texts(css("aside a"))
}

test "she's shown her last eight follow-ups, newest first" with test_tabs {
  play(() => {
    ann = set_up_correction(anns: List.filled_by(9, i => "#{i + 1}")).ann
    for _ in 1..=9 { _ = tick_first(ann) }
    expect recently_followed_up(ann) == ["#9", "#8", "#7", "#6", "#5", "#4", "#3", "#2"]
  })
}

test "a former maintainer's tick stands, but she no longer sees where it was" with test_tabs {
  play(() => {
    (ann, mel) = (set_up_correction().ann, new_maintainer("mel"))
    _ = mel.send(Server.corrections.follow_up(first_due(ann)))
    expect recently_followed_up(mel) == ["#41"]
    give_role("mel", :helper)
    expect recently_followed_up(mel).is_empty() and to_correct(ann).is_empty()
  })
}

test "she's shown the corrections for what others sent too, and copies each once" with test_tabs {
  play(() => {
    Scene { ann, bo, mo, .. } = set_up_correction()
    (disk, memory) = (add_fixed_answer(mo, "Full disk"), add_fixed_answer(mo, "No memory"))
    for id in [copy disk, copy memory] { _ = send_to(bo, "#41", id) }
    mark_misleading(mo, disk, 1, "That frees nothing.")
    mark_misleading(mo, memory, 1, "That frees nothing.")
    wait(3h)
    tab = ann.open_tab("/corrections")
    expect tab.texts(css(".source")) == [
      "Slow build Version 1, sent by ann 3 hours ago",
      "Full disk Version 1, sent by bo 3 hours ago",
      "No memory Version 1, sent by bo 3 hours ago",
    ]
    tab.click("Copy the correction")
    expect tab.copied() == "Don't delete it.\n\nThat frees nothing."
  })
}

test "a tick is stopped once if a correction arrived while her list was open" with test_tabs {
  play(() => {
    Scene { ann, mo, .. } = set_up_correction()
    other = add_fixed_answer(mo, "Full disk")
    _ = send_to(ann, "#41", other)
    tab = ann.open_tab("/corrections")
    mark_misleading(mo, other, 1, "That frees nothing.")
    expect becomes_true(15s, () => tab.count(css(".correction")) == 2)
    tab.click("I've followed up in #41")
    expect tab.has_text(css("body"), "has changed since") and to_correct(ann) == ["#41"]
    tab.click("I've followed up in #41")
    expect to_correct(ann).is_empty()
  })
}

test "a tick can be undone, even if its reply was lost at first" with test_tabs {
  play(() => {
    tab = set_up_correction().ann.open_tab("/corrections")
    tab.set_network(each(:ok, :lost_reply(1)))
    tab.click("I've followed up in #41")
    expect becomes_true(40s, () => tab.is_visible("Undo"))
    tab.click("Undo")
    expect tab.texts(css(".task h2")) == ["#41"] and tab.count(css("aside a")) == 0
  })
}

test "a reference that isn't a web address is never made into a link" with test_tabs {
  play(() => {
    Scene { ann, id, .. } = set_up_correction()
    _ = send_to(ann, "javascript:alert(1)", id)
    expect not ann.open_tab("/corrections").is_visible("Open the conversation")
  })
}

test "she sends the fixed answer from her list, and still has to tick it off" with test_tabs {
  play(() => {
    Scene { ann, mo, id, .. } = set_up_correction()
    tab = ann.open_tab("/corrections")
    tab.click("Send the fixed answer too")
    expect tab.value("Where are you sending it?") == "#41"
    tab.click("Record and copy")
    expect tab.copied() == "Prune the cache." and to_correct(ann) == ["#41"]

    mo.send(Server.marking.set_retired(id, Seen.of(2), true))
    tab.visit("/corrections")
    expect not tab.is_visible("Send the fixed answer too")
  })
}
