import calls { Edit, Seen }
import tasks
import test_tabs { css }
import server/scenarios { TestClient, kill, start }
import ./account
import ./conversations
import ./corrections
import ./helpers {
  Scene, add_fixed_answer, ask_about, ask_by_form, choose_all, first_due, first_use, hand_to,
  history_of, id_of, invited, joined, mailed, mark_again, mark_misleading, new_helper,
  new_maintainer, quiet_point, remove_mark, seen_handover, send_to, set_up_correction, signed_in,
  take_handover_back, tick_first, to_correct,
}
import ./main { play }
import ./people
import ./progress
import ./references { conversation_id }
import ./uses

with scenarios

// The reference that she sees a conversation by, or none if she can't read its history.
fn known_as(person: TestClient, reference: Str) -> Text? {
  history = history_of(person, reference) catch e {
    expect e.kind is :not_found
    return none
  }

  history.reference
}

test "a handover covers what was sent before it, until the next follow-up" {
  play(() => {
    Scene { ann, bo, mo, id } = set_up_correction()
    cy = new_helper("cy")
    other = add_fixed_answer(mo, "Full disk")
    _ = send_to(ann, "#41", other)
    hand_to(mo, "bo")
    mark_misleading(mo, other, 1, "That frees nothing.")
    earlier = first_due(bo)
    expect earlier.value.corrections.map(it => "{it.sendings[0].sender}: {it.text}")
      == ["ann: Don't delete it.", "ann: That frees nothing."]
    expect to_correct(ann).is_empty() and known_as(cy, "#41") is none

    _ = send_to(cy, "#41", id)
    expect to_correct(cy) == ["#41"] and to_correct(bo) == ["#41"]
    expect bo.send(Server.corrections.follow_up(earlier)) fails e
      and e.message.contains("Read it again")
    _ = tick_first(bo)
    expect to_correct(cy).is_empty() and to_correct(bo).is_empty()

    mark_again(mo, other, 1)
    expect to_correct(ann) == ["#41"] and to_correct(bo).is_empty() and to_correct(cy).is_empty()
    expect bo.send(Server.corrections.follow_up(first_due(ann))) fails e and e.kind is :forbidden
  })
}

test "a handover is refused whole if one conversation has moved on" {
  play(() => {
    Scene { ann, bo, mo, id } = set_up_correction()
    (bo_id, cy) = (id_of(mo, "bo"), new_helper("cy"))
    _ = send_to(ann, "#42", id)
    (both, since) = (choose_all(mo), quiet_point())
    _ = ann.send(Server.corrections.follow_up(Seen.of(ann.send(Server.corrections.mine())[1].due)))
    expect mo.send(Server.handovers.hand_over(both, bo_id)) fails e
      and e.message.contains("#42 no longer needs correcting")
    expect to_correct(ann) == ["#41"] and mailed(since).is_empty()

    alone = choose_all(mo)
    hand_to(new_maintainer("mel"), "cy")
    expect mo.send(Server.handovers.hand_over(alone, bo_id)) fails e
      and e.message.contains("#41 has been handed over or taken back")
    expect to_correct(cy) == ["#41"] and known_as(bo, "#41") is none and known_as(bo, "#42") is none
  })
}

test "only a maintainer hands over, and only to someone who is active" {
  play(() => {
    Scene { ann, mo, .. } = set_up_correction()
    (bo_id, _) = (id_of(mo, "bo"), joined("new"))
    mo.send(Server.people.set_disabled(bo_id, true))
    mo.send(Server.people.invite("cy", "cy@example.com", :helper))
    for name in ["new", "bo", "cy"] { expect hand_to(mo, name) fails e and e.kind is :invalid }
    chosen = choose_all(mo)
    expect mo.send(Server.handovers.hand_over(chosen, "nobody")) fails e and e.kind is :invalid
    expect mo.send(Server.handovers.hand_over([], id_of(mo, "mo"))) fails e and e.kind is :invalid
    expect ann.send(Server.handovers.hand_over(chosen, id_of(mo, "mo"))) fails e
      and e.kind is :forbidden
    expect to_correct(ann) == ["#41"]
    hand_to(mo, "mo")
    expect to_correct(ann).is_empty() and to_correct(mo) == ["#41"]
  })
}

const anns_link: Reference = "https://code.example/acme/tool/issues/9#issuecomment-5"
const bos_link: Reference = "http://www.code.example/acme/tool/issues/9/"

test "a taker sees the reference that the maintainer saw, unless she has typed her own" {
  play(() => {
    Scene { ann, bo, mo, id } = set_up_correction()
    (cy, cy_id) = invited("cy", each(:helper, :maintainer))
    anns_use = send_to(ann, anns_link, id).use_id
    _ = send_to(bo, bos_link, id)
    row = copy mo.send(Server.progress.overview()).waiting[1]
    expect row.reference == anns_link

    // Once Ann has struck out her use, Mo would see Bo's link.
    if each(false, true) { _ = ann.send(Server.uses.strike_out(anns_use)) }
    mo.send(Server.handovers.hand_over([copy row.choice], cy_id))
    expect to_correct(cy) == [anns_link] and known_as(cy, bos_link) == anns_link

    hand_to(mo, "bo", only: [anns_link])
    expect to_correct(bo) == [bos_link] and to_correct(cy).is_empty()
    expect known_as(cy, bos_link) == anns_link
  })
}

test "a taker who is handed it again sees what the maintainer saw that time" {
  play(() => {
    Scene { ann, bo, mo, id } = set_up_correction()
    cy = new_helper("cy")
    anns_use = send_to(ann, anns_link, id).use_id
    _ = send_to(bo, bos_link, id)
    hand_to(mo, "cy")
    _ = ann.send(Server.uses.strike_out(anns_use))
    hand_to(mo, "cy")
    expect to_correct(cy) == ["#41", bos_link]
  })
}

test "a taker's tick goes with her last use there, and the handover is back" {
  play(() => {
    Scene { ann, bo, mo, id } = set_up_correction()
    hand_to(mo, "bo")
    _ = tick_first(bo)
    expect bo.send(Server.uses.strike_out(send_to(bo, "#41", id, 2).use_id))
    expect to_correct(bo) == ["#41"] and to_correct(ann).is_empty()

    anns_use = first_use(ann, "#41")
    _ = ann.send(Server.uses.strike_out(anns_use))
    for person in [ann, bo, mo] { expect to_correct(person).is_empty() }
  })
}

test "being the taker doesn't save an earlier tick from a strike-out" {
  play(() => {
    Scene { ann, bo, mo, id } = set_up_correction()
    bos_use = send_to(bo, "#41", id).use_id
    _ = tick_first(bo)
    _ = send_to(ann, "#41", id)
    hand_to(mo, "bo")
    expect bo.send(Server.uses.strike_out(bos_use))
    expect first_due(bo).value.corrections[0].sendings.size == 2
  })
}

test "of two maintainers who hand over at once, one gets all and the other none" {
  play(() => {
    Scene { ann, bo, mo, id } = set_up_correction()
    (bo_id, (cy, cy_id)) = (id_of(mo, "bo"), invited("cy"))
    _ = send_to(ann, "#42", id)
    (chosen, admin) = (choose_all(mo), signed_in("admin"))
    var statuses = List<Bool>()
    simulate(only: [], () => {
      statuses = tasks.map_index(2, i => {
        reply = if i == 0 {
          mo.post_call(Server.handovers.hand_over(chosen, bo_id))
        } else {
          admin.post_call(Server.handovers.hand_over(chosen.reversed(), cy_id))
        }

        reply.status() == 200
      })
    })

    expect statuses[0] != statuses[1]
    expect [to_correct(bo).size, to_correct(cy).size]
      == statuses.map(won => if won { 2 } else { 0 })
  })
}

// ## Taking back

test "a maintainer takes a handover back, and the history has both" with test_tabs {
  play(() => {
    Scene { ann, bo, mo, id } = set_up_correction()
    cy = new_helper("cy")
    hand_to(mo, "bo")
    _ = send_to(cy, "#41", id)
    expect bo.open_tab("/corrections").texts(css(".handed")) == ["Handed over to you by mo"]
    anns = ann.open_tab("/conversations/{conversation_id("#41")}")
    expect anns.texts(css(".handover")) == ["This has been handed to bo, until the next follow-up."]
    expect anns.count(css(".handed")) == 0
    expect take_handover_back(bo, "#41", seen_handover(mo, "#41")) fails e and e.kind is :forbidden

    tab = new_maintainer("mel").open_tab("/conversations/{conversation_id("#41")}")
    since = quiet_point()
    tab.click("Take it back")
    expect to_correct(ann) == ["#41"] and to_correct(bo).is_empty() and mailed(since) == ["ann"]
    expect tab.count(css(".handover")) == 0
      and tab.texts(css(".summary")) == [
        "ann sent version 1 of Slow build",
        "mo handed it over to bo",
        "cy sent version 1 of Slow build",
        "mel took the handover back",
      ]
    expect known_as(bo, "#41") == "#41"
    expect bo.send(Server.corrections.follow_up(first_due(ann))) fails e and e.kind is :forbidden
  })
}

test "an old screen doesn't take back a newer handover, or hand over what was taken back" {
  play(() => {
    Scene { ann, bo, mo, .. } = set_up_correction()
    bo_id = id_of(mo, "bo")
    untouched = choose_all(mo)
    hand_to(mo, "bo")
    first = seen_handover(mo, "#41")
    hand_to(mo, "bo")
    expect take_handover_back(mo, "#41", first) fails e and e.message.contains("handed over again")
    (second, handed) = (seen_handover(mo, "#41"), choose_all(mo))
    take_handover_back(mo, "#41", second)
    expect take_handover_back(mo, "#41", second) fails e and e.message.contains("already ended")
    for chosen in [untouched, handed] {
      expect mo.send(Server.handovers.hand_over(chosen, bo_id)) fails e and e.code == "out_of_date"
    }

    expect to_correct(ann) == ["#41"] and to_correct(bo).is_empty()
  })
}

test "undoing a follow-up doesn't bring back a handover that was replaced since" {
  play(() => {
    Scene { ann, bo, mo, id } = set_up_correction()
    cy = new_helper("cy")
    hand_to(mo, "bo")
    tick = tick_first(bo)
    _ = send_to(ann, "#41", id)
    hand_to(mo, "cy")
    takes_back = each(false, true)
    if takes_back { take_handover_back(mo, "#41", seen_handover(mo, "#41")) }
    bo.send(Server.corrections.undo(tick))
    expect to_correct(bo).is_empty()
    expect to_correct(cy).is_empty() == takes_back and to_correct(ann).is_empty() != takes_back
  })
}

test "a handover lasts while nothing needs correcting, and can be taken back then" {
  play(() => {
    Scene { ann, bo, mo, id } = set_up_correction()
    takes_back = each(false, true)
    hand_to(mo, "bo")
    remove_mark(mo, id, 1)
    if takes_back { take_handover_back(mo, "#41", seen_handover(mo, "#41")) }
    mark_misleading(mo, id, 1, "Don't, after all.")
    expect to_correct(bo).is_empty() == takes_back and to_correct(ann).is_empty() != takes_back
  })
}

// ## From start to finish

fn needing_someone(maintainer: TestClient) -> List<Text> {
  waiting = maintainer.send(Server.progress.overview()).waiting
  waiting.filter(it => it.needs_someone).map(it => copy it.reference)
}

test "Ann asks for cover, Mo hands it to Bo, and Bo ticks it off" with test_tabs {
  play(() => {
    Scene { ann, bo, mo, .. } = set_up_correction()
    cy = new_helper("cy")
    _ = new_maintainer("mel")
    var since = quiet_point()
    anns = ann.open_tab("/corrections")
    ask_by_form(anns, "Ask for cover in #41", "The thread is locked")
    expect mailed(since) == ["admin", "mel", "mo"]
    expect to_correct(ann) == ["#41"] and needing_someone(mo) == ["#41"]
    anns.click("Withdraw my request in #41")
    expect needing_someone(mo).is_empty()
    ask_by_form(anns, "Ask for cover in #41", "It's still locked")

    since = quiet_point()
    mos = mo.open_tab("/progress")
    mos.click("Select #41")
    mos.type("Taker", "bo")
    mos.click("Hand over 1 conversation")
    expect to_correct(ann).is_empty() and mos.texts(css(".stats dd")) == ["1", "0", "0", "1"]
    expect mailed(since) == ["bo"]

    bos = bo.open_tab("/corrections")
    expect bos.texts(css(".task h2")) == ["#41"] and bos.texts(css("nav .badge")) == ["1"]
    expect bos.texts(css(".correction")) == ["Don't delete it."]
    expect bos.has_text(css(".source"), "sent by ann")
      and bos.is_visible("Handed over to you by mo")
    bos.click("I've followed up in #41")
    expect mo.open_tab("/progress").texts(css(".retraction p")) == ["1 of 1 corrected"]
    bos.click("#41")
    expect bos.texts(css(".summary")) == [
      "ann sent version 1 of Slow build",
      "ann asked for cover",
      "ann withdrew the request for cover",
      "ann asked for cover",
      "mo handed it over to bo",
      "bo followed up",
    ]
    expect known_as(cy, "#41") is none
  })
}

test "Mo hands all of a disabled helper's 1,000 conversations to Cy" with test_tabs {
  set_time_limit(5m)
  play(() => {
    Scene { ann, bo, mo, id } = set_up_correction()
    (cy, cy_id) = invited("cy")
    for number in 1..=999 { _ = send_to(ann, "ticket {number}", id) }
    _ = send_to(bo, "#41", id)
    mo.send(Server.people.set_disabled(id_of(mo, "ann"), true))
    expect choose_all(mo).size == 1000 and needing_someone(mo).size == 999
    other_ann = new_helper("di")
    _ = other_ann.send(Server.account.rename(Edit.of("di", "ann")))
    _ = send_to(other_ann, "#x", id)

    since = quiet_point()
    tab = mo.open_tab("/progress")
    tab.type("Whose list", "ann (ann@example.com)")
    tab.click("Choose all 1000")
    tab.type("Taker", "cy")
    tab.click("Hand over 1,000 conversations")
    expect tab.texts(css(".stats dd")) == ["1001", "0", "0", "1"]
    expect tab.count(css("td a")) == 0 and not tab.has_text(css("main"), "Nobody is waiting")
    tab.close()
    expect to_correct(cy).size == 1000 and mailed(since) == ["cy"]
    expect to_correct(bo).is_empty() and to_correct(other_ann) == ["#x"]
    mo.send(Server.people.set_disabled(cy_id, true))
    expect needing_someone(mo).size == 1000
  })
}

test "a sender's undone tick ends neither the handover nor the taker's request" with test_tabs {
  play(() => {
    Scene { ann, bo, mo, .. } = set_up_correction()
    cy = new_helper("cy")
    mel = new_maintainer("mel")
    hand_to(mo, "bo")
    ask_about(bo, "#41", "I'm away")
    ticking = Server.corrections.follow_up(first_due(bo))
    tab = ann.open_tab("/conversations/{conversation_id("#41")}")
    tab.click("I've followed up in #41")
    expect to_correct(bo).is_empty()
    tab.click("Undo this follow-up")
    expect to_correct(bo) == ["#41"]
      and to_correct(ann).is_empty()
      and needing_someone(mo) == ["#41"]
    expect mo.open_tab("/progress").texts(css("td .correctors")) == ["bo Asked for cover: I'm away"]

    hand_to(mo, "cy")
    expect known_as(bo, "#41") == "#41"
    expect bo.send(ticking) fails e and e.kind is :forbidden
    since = quiet_point()
    take_handover_back(mel, "#41", seen_handover(mel, "#41"))
    expect to_correct(ann) == ["#41"] and to_correct(bo).is_empty() and to_correct(cy).is_empty()
    expect mailed(since) == ["ann"] and needing_someone(mo).is_empty()
    expect cy.send(ticking) fails e and e.kind is :forbidden
  })
}

test "a taker's card opens the link that the maintainer saw" with test_tabs {
  play(() => {
    Scene { ann, bo, mo, id } = set_up_correction()
    cy = new_helper("cy")
    _ = send_to(ann, anns_link, id)
    _ = send_to(bo, bos_link, id)
    hand_to(mo, "cy", only: [anns_link])
    tab = cy.open_tab("/corrections")
    expect tab.attribute("Open the conversation", "href") == anns_link
    tab.click("Send the fixed answer too")
    expect tab.value("Where are you sending it?") == anns_link
  })
}

test "a handover and a request are as they were after a restart" {
  play(() => {
    Scene { ann, bo, mo, .. } = set_up_correction()
    hand_to(mo, "bo")
    ask_about(bo, "#41")
    opening = Server.conversations.history(conversation_id("#41"))
    (list, overview, history) =
      (bo.send(Server.corrections.mine()), mo.send(Server.progress.overview()), bo.send(opening))
    kill()
    start([])
    expect bo.send(Server.corrections.mine()) == list and to_correct(ann).is_empty()
    expect mo.send(Server.progress.overview()) == overview and bo.send(opening) == history
  })
}

test "a handover is saved whole and once, even if the server crashes or its disk fails" {
  play(() => {
    Scene { ann, bo, mo, id } = set_up_correction()
    bo_id = id_of(mo, "bo")
    _ = send_to(ann, "#42", id)
    handing = Server.handovers.hand_over(choose_all(mo), bo_id)
    same_call = mo.with_header("idempotency-key", "hand")
    _ = simulate(() => same_call.post_call(handing))
    same_call.send(handing)
    expect to_correct(bo) == ["#41", "#42"]
    expect history_of(bo, "#42").events.size == 2
  })
}
