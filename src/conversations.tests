import calls { Edit }
import test_tabs { css }
import server/scenarios
import ./corrections { set_up_correction, tick_first, to_correct }
import ./main { play }
import ./marking
import ./people { new_helper }
import ./references { conversation_id }
import ./uses { send_to }

with scenarios

test "a conversation shows what was sent and what was corrected, in order" with test_tabs {
  play(() => {
    (ann, mo, id) = set_up_correction()
    _ = tick_first(ann)
    _ = send_to(ann, "#41", id, 2)
    _ = send_to(new_helper("bo"), "#41", id, 1)
    _ = mo.send(Server.marking.reword(id, 1, Edit.of("Don't delete it.", "Restore it."), false))
    tab = ann.open_tab("/conversations/{conversation_id("#41")}")
    expect tab.texts(css(".summary")) == [
      "ann sent version 1 of Slow build",
      "ann followed up",
      "ann sent version 2 of Slow build",
      "bo sent version 1 of Slow build",
    ]
    expect tab.texts(css(".timeline .badge")) == ["Corrected", "Still stands", "Needs correcting"]
    expect tab.texts(css(".correction")) == ["Restore it.", "Don't delete it."]
    expect tab.count("I didn't send it") == 2
    tab.click(css(".timeline li:first-child summary"))
    expect tab.texts(css("details[open] .reply-text")) == ["Delete the cache."]
    tab.click(css(".timeline li:nth-child(3) summary"))
    expect tab.texts(css("details[open] .reply-text")) == ["Delete the cache.", "Prune the cache."]
  })
}

test "she ticks a conversation, undoes that, and strikes out her use" with test_tabs {
  play(() => {
    tab = set_up_correction().0.open_tab("/corrections")
    tab.click("#41")
    tab.click("I've followed up in #41")
    expect tab.is_visible("Nothing here needs correcting.")
    tab.click("Undo this follow-up")
    expect tab.is_visible("This conversation needs correcting")
    tab.click("I didn't send it")
    tab.click("Strike it out")
    expect tab.is_visible("Nothing here needs correcting.") and tab.is_visible("Not sent")
  })
}

test "marking a version again reopens it, and only the latest tick can be undone" {
  play(() => {
    (ann, mo, id) = set_up_correction()
    first = tick_first(ann)
    _ = mo.send(Server.marking.reword(id, 1, Edit.of("Don't delete it.", "Restore it."), true))
    expect to_correct(ann) == ["#41"]
    _ = tick_first(ann)
    events = ann.send(Server.conversations.history(conversation_id("#41"))).events
    expect events.map(it => it.may_undo) == [true, false, true]
    expect ann.send(Server.corrections.undo(first)) fails e
      and e.message.contains("followed up again")
  })
}

test "a helper can't open a conversation that she had no part in, but a maintainer can" {
  play(() => {
    (_, mo, _) = set_up_correction()
    opening = Server.conversations.history(conversation_id("#41"))
    bo = new_helper("bo")
    expect bo.send(Server.conversations.reference_of(conversation_id("#41"))) is none
    expect bo.send(opening) fails e and e.kind is :not_found
    expect mo.send(opening).reference == "#41"
  })
}
