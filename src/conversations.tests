import calls { Edit }
import tasks
import test_tabs { css }
import server/scenarios { TestClient, becomes_true, checkpoint, wait }
import ./corrections
import ./helpers {
  Scene, first_due, first_use, follow_ups_in, give_role, history_of, mark_again, reword_correction,
  send_to, set_up_correction, tick_first, to_correct,
}
import ./main { play }
import ./progress
import ./references { conversation_id }
import ./uses

with scenarios

test "a conversation shows what was sent and what was corrected, in order" with test_tabs {
  play(() => {
    Scene { ann, bo, mo, id } = set_up_correction()
    _ = tick_first(ann)
    _ = send_to(ann, "#41", id, 2)
    _ = send_to(bo, "#41", id, 1)
    reword_correction(mo, id, 1, "Restore it.")
    tab = ann.open_tab("/conversations/{conversation_id("#41")}")
    expect tab.texts(css(".summary")) == [
      "ann sent version 1 of Slow build",
      "ann followed up",
      "ann sent version 2 of Slow build",
      "bo sent version 1 of Slow build",
    ]
    expect tab.texts(css(".timeline .badge")) == ["Corrected", "Still stands", "Needs correcting"]
    expect tab.texts(css(".correction")) == ["Restore it.", "Don't delete it."]
    expect tab.count("I didn't send it") == 2
    tab.click(css(".timeline li:first-child summary"))
    expect tab.texts(css("details[open] .reply-text")) == ["Delete the cache."]
    tab.click(css(".timeline li:nth-child(3) summary"))
    expect tab.texts(css("details[open] .reply-text")) == ["Delete the cache.", "Prune the cache."]
  })
}

test "she ticks a conversation, undoes that, and strikes out her use" with test_tabs {
  play(() => {
    tab = set_up_correction().ann.open_tab("/corrections")
    tab.click("#41")
    tab.click("I've followed up in #41")
    expect tab.is_visible("Nothing here needs correcting.")
    tab.click("Undo this follow-up")
    expect tab.is_visible("This conversation needs correcting")
    tab.click("I didn't send it")
    tab.click("Strike it out")
    expect tab.is_visible("Nothing here needs correcting.") and tab.is_visible("Not sent")
  })
}

test "marking a version again reopens it, and only the latest tick can be undone" {
  play(() => {
    Scene { ann, mo, id, .. } = set_up_correction()
    first = tick_first(ann)
    reword_correction(mo, id, 1, "Restore it.", marks_again: true)
    expect to_correct(ann) == ["#41"]
    _ = tick_first(ann)
    events = history_of(ann, "#41").events
    expect events.map(it => it.may_undo) == [true, false, true]
    expect ann.send(Server.corrections.undo(first)) fails e
      and e.message.contains("followed up again")
  })
}

test "a helper can't open a conversation that she had no part in, but a maintainer can" {
  play(() => {
    Scene { bo, mo, .. } = set_up_correction()
    opening = Server.conversations.history(conversation_id("#41"))
    expect bo.send(Server.conversations.reference_of(conversation_id("#41"))) is none
    expect bo.send(opening) fails e and e.kind is :not_found
    expect mo.send(opening).reference == "#41"
  })
}

// ## Striking out a use after a tick

test "striking out his last use undoes his tick, and he's told so" with test_tabs {
  play(() => {
    Scene { ann, bo, mo, id } = set_up_correction(bos: ["#41"])
    wait(1m)
    _ = tick_first(bo)
    expect to_correct(ann).is_empty() and to_correct(bo).is_empty()

    (tab, since) = (bo.open_tab("/conversations/{conversation_id("#41")}"), checkpoint())
    tab.click("I didn't send it")
    tab.click("Strike it out")
    expect to_correct(ann) == ["#41"] and to_correct(bo).is_empty()
    expect tab.has_text(css("body"), "Your follow-up there was undone")
    expect mo.send(Server.progress.overview()).waiting.map(it => copy it.reference) == ["#41"]

    _ = send_to(bo, "#41", id, 2)
    wait(10m)
    expect to_correct(ann) == ["#41"]
    expect since.outgoing_calls("MAIL ann@example.com").is_empty()
  })
}

test "he's told on the answer's page too, and only if a tick was undone" with test_tabs {
  play(() => {
    Scene { ann, bo, id, .. } = set_up_correction()
    ticks = each(false, true)
    tab = bo.open_tab("/answers/{id}?version=1")
    tab.type("Already sent it? Say where", "#41")
    tab.click("Record that I sent it")
    if ticks { _ = tick_first(bo) }
    tab.set_network(each(:ok, :lost_reply(1)))
    tab.click("I didn't send it")
    expect becomes_true(40s, () => tab.has_text(css("body"), "has been struck out"))
    expect tab.has_text(css("body"), "Your follow-up there was undone") == ticks
    expect to_correct(ann) == ["#41"]
  })
}

test "a tick stays while its helper has a use standing there, and a maintainer's stays anyway" {
  play(() => {
    Scene { ann, bo, id, .. } = set_up_correction(bos: ["#41"])
    is_maintainer = each(false, true)
    if is_maintainer { give_role("bo", :maintainer) }
    (first, second) = (first_use(bo, "#41"), send_to(bo, "#41", id, 2).use_id)
    _ = tick_first(bo)
    _ = bo.send(Server.uses.strike_out(first))
    expect to_correct(ann).is_empty()
    _ = bo.send(Server.uses.strike_out(second))
    expect to_correct(ann).is_empty() == is_maintainer
  })
}

test "his tick is undone even if it isn't the latest, and hers stays" {
  play(() => {
    Scene { ann, bo, mo, id } = set_up_correction(bos: ["#41"])
    use_id = first_use(bo, "#41")
    _ = tick_first(bo)
    mark_again(mo, id, 1)
    hers = tick_first(ann)
    _ = bo.send(Server.uses.strike_out(use_id))
    expect follow_ups_in(mo, "#41") == ["ann: Don't delete it."]
    expect mo.send(Server.progress.overview()).waiting.is_empty()
    ann.send(Server.corrections.undo(hers))
    expect to_correct(ann) == ["#41"]
  })
}

test "it goes by his role when he strikes out, and striking out twice undoes nothing" {
  play(() => {
    Scene { ann, bo, .. } = set_up_correction(bos: ["#41"])
    (use_id, is_demoted_first) = (first_use(bo, "#41"), each(false, true))
    give_role("bo", :maintainer)
    _ = tick_first(bo)
    if not is_demoted_first { expect not bo.send(Server.uses.strike_out(use_id)) }
    give_role("bo", :helper)
    expect bo.send(Server.uses.strike_out(use_id)) == is_demoted_first
    expect to_correct(ann).is_empty() != is_demoted_first
  })
}

test "a tick that races with his striking out doesn't stand, whichever comes first" {
  play(() => {
    Scene { ann, bo, mo, id } = set_up_correction()
    use_ids = [send_to(bo, "#41", id, 2).use_id, send_to(bo, "#41", id, 2).use_id]
    ticking = Server.corrections.follow_up(first_due(ann))
    simulate(only: [], () => {
      _ = tasks.map_index(3, i => {
        if i == 2 {
          _ = bo.post_call(ticking)
        } else {
          _ = bo.send(Server.uses.strike_out(use_ids[i]))
        }
      })
    })

    expect follow_ups_in(mo, "#41").is_empty() and to_correct(ann) == ["#41"]
  })
}
