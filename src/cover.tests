import calls { Seen }
import test_tabs { BrowserTab, css }
import server/scenarios { Reply, TestClient }
import ./corrections
import ./helpers {
  Scene, ask_about, ask_by_form, hand_to, history_of, mailed, mark_misleading, quiet_point,
  remove_mark, seen_handover, send_to, set_up_correction, take_handover_back, tick_first,
  to_correct, withdraw_from,
}
import ./main { play }
import ./references { conversation_id }

with scenarios

// The reasons that her cards show.
fn requests_of(person: TestClient) -> List<Text> {
  person.send(Server.corrections.mine()).filter_map(item => copy item.request)
}

test "a helper asks for cover, asks again and withdraws" with test_tabs {
  play(() => {
    ann = set_up_correction().ann
    tab = ann.open_tab("/corrections")
    ask_by_form(tab, "Ask for cover in #41", "The thread is locked")
    expect tab.texts(css(".request p")) == ["You asked for cover: The thread is locked"]
    ask_by_form(tab, "Ask again in #41", "é".repeat(200))
    expect requests_of(ann) == ["é".repeat(200)]
    tab.click("Withdraw my request in #41")
    expect tab.count(css(".request")) == 0 and to_correct(ann) == ["#41"]
    expect withdraw_from(ann, "#41") fails e and e.kind is :not_found

    tab.click("#41")
    expect tab.texts(css(".cover .summary"))
      == ["ann asked for cover", "ann asked for cover", "ann withdrew the request for cover"]
    expect tab.texts(css(".reason")) == ["The thread is locked", "é".repeat(200)]
  })
}

// Asks about #41 as the page never would, with any reason at all.
fn post_request(person: TestClient, reason: Str) -> Reply {
  person.with_header("idempotency-key", "ask")
    .post("/_calls/cover/ask", "\{\"id\": \"{conversation_id("#41")}\", \"reason\": \"{reason}\"}")
}

test "a reason that's blank or too long is refused, by the page and by the server" with test_tabs {
  play(() => {
    (ann, reason) = (set_up_correction().ann, each(Text("  "), Text("\u{a0}"), "x".repeat(201)))
    tab = ann.open_tab("/corrections")
    ask_by_form(tab, "Ask for cover in #41", reason)
    expect tab.has_text(css("dialog"), "Give a reason, of up to 200 characters.")
    expect post_request(ann, reason).contains("Give a reason") and requests_of(ann).is_empty()
  })
}

test "a reason of zero-width spaces is blank, so nothing is saved and nobody is emailed"
    with test_tabs {
  play(() => {
    (ann, since) = (set_up_correction().ann, quiet_point())
    reason = each(Text("\u{200b}"), Text(" \u{200b}"), Text("\u{200b}\u{a0}\u{2060}"))
    tab = ann.open_tab("/corrections")
    ask_by_form(tab, "Ask for cover in #41", reason)
    expect tab.has_text(css("dialog"), "Give a reason, of up to 200 characters.")
    expect post_request(ann, reason).contains("Give a reason")
    expect requests_of(ann).is_empty() and mailed(since).is_empty()

    tab.type("Why can't you correct it?", "Away")
    tab.click("Ask the maintainers")
    expect requests_of(ann) == ["Away"] and not mailed(since).is_empty()
  })
}

test "she can only ask about a conversation that's on her list" {
  play(() => {
    Scene { ann, bo, mo, id } = set_up_correction()
    expect ask_about(bo, "#41") fails e and e.kind is :not_found
    _ = send_to(bo, "#41", id, 2)
    for person in [copy bo, copy mo] {
      expect ask_about(person, "#41") fails e and e.kind is :forbidden
    }

    hand_to(mo, "bo")
    expect ask_about(ann, "#41") fails e and e.kind is :forbidden
    ask_about(bo, "#41", "I'm away")
    expect requests_of(bo) == ["I'm away"]
    expect history_of(ann, "#41").to_do is some(item)
      and not item.is_on_list
      and item.request is none
  })
}

test "a handover or a follow-up ends a request, unless the follow-up is undone" {
  play(() => {
    Scene { ann, mo, id, .. } = set_up_correction()
    ask_about(ann, "#41")
    tick = tick_first(ann)
    _ = send_to(ann, "#41", id)
    expect requests_of(ann).is_empty()
    ann.send(Server.corrections.undo(tick))
    expect requests_of(ann) == ["The thread is locked"]

    remove_mark(mo, id, 1)
    mark_misleading(mo, id, 1, "Don't, after all.")
    expect requests_of(ann) == ["The thread is locked"]

    hand_to(mo, "ann")
    expect requests_of(ann).is_empty()
    ask_about(ann, "#41", "It's still locked")
    take_handover_back(mo, "#41", seen_handover(mo, "#41"))
    expect requests_of(ann) == ["It's still locked"]
  })
}

test "a reason that she began on one card doesn't turn up on another" with test_tabs {
  play(() => {
    Scene { ann, id, .. } = set_up_correction()
    _ = send_to(ann, "#42", id)
    tab = ann.open_tab("/corrections")
    tab.click("Ask for cover in #41")
    tab.type("Why can't you correct it?", "Zoe blocked me")
    if each(false, true) { tab.reload() } else { tab.click("Cancel") }
    tab.click("Ask for cover in #42")
    expect tab.value("Why can't you correct it?") == ""
  })
}
