import calls { Edit, Seen }
import test_tabs { css }
import server/scenarios { becomes_true, wait }
import ./account
import ./corrections
import ./helpers {
  Scene, add_fixed_answer, ask_about, hand_to, id_of, invited, mark_misleading, new_helper,
  new_maintainer, send_to, set_up_correction, signed_in, tick_first, to_correct, withdraw_from,
}
import ./main { play }
import ./people

with scenarios, test_tabs

test "the figures count conversations, and not uses" {
  play(() => {
    Scene { ann, bo, mo, id } = set_up_correction()
    _ = tick_first(ann)
    (disk, unused) = (add_fixed_answer(mo, "Full disk"), add_fixed_answer(mo, "No memory"))
    _ = send_to(ann, "#42", id)
    _ = send_to(bo, "#42", id)
    _ = send_to(bo, "#42", disk)
    _ = send_to(bo, "#43", disk)
    _ = send_to(ann, "#43", disk, 2)
    _ = send_to(bo, "#44", id, 2)
    wait(3h)
    mark_misleading(mo, disk, 1, "That frees nothing.")
    mark_misleading(mo, unused, 1, "That's not it.")
    wait(2h)

    tab = mo.open_tab("/progress")
    expect tab.texts(css(".stats dd")) == ["2", "0", "1", "3"]
    expect tab.texts(css("tbody tr")) == ["#42 ann bo 5 hours ago", "#43 bo 2 hours ago"]
    expect tab.texts(css(".retraction a")) == ["No memory", "Full disk", "Slow build"]
    expect tab.texts(css(".retraction p"))
      == ["It was never sent.", "0 of 2 corrected", "1 of 2 corrected"]
    bar = css(".retraction:last-child progress")
    expect tab.attribute(bar, "value") == "1" and tab.attribute(bar, "max") == "2"
  })
}

test "a maintainer follows up for a helper who has left" {
  play(() => {
    ((ann, ann_id), mo) = (invited("ann"), new_maintainer("mo"))
    id = add_fixed_answer(mo)
    _ = send_to(ann, "#41", id)
    mo.send(Server.people.set_disabled(ann_id, true))
    mark_misleading(mo, id, 1, "Don't.")
    tab = mo.open_tab("/progress")
    tab.click("#41")
    tab.click("I've followed up in #41")
    tab.click("Progress")
    expect tab.texts(css(".stats dd")) == ["0", "0", "1", "1"]
    expect tab.has_text(css("main"), "Nobody is waiting for a correction.")
  })
}

test "a helper isn't offered the team's progress, and can't get it" {
  play(() => {
    tab = new_helper("ann").open_tab("/")
    expect not tab.has_text(css("nav"), "Progress")
    tab.visit("/progress")
    expect tab.is_visible("Only a maintainer can do that.")
  })
}

test "advice that's sent after its mark has only been waiting since it was sent" {
  play(() => {
    Scene { ann, mo, id, .. } = set_up_correction()
    wait(3h)
    _ = send_to(ann, "#42", id)
    wait(2h)
    rows = mo.open_tab("/progress").texts(css("tbody tr"))
    expect rows == ["#41 ann 5 hours ago", "#42 ann 2 hours ago"]
  })
}

test "a conversation needs someone if a request counts, or nobody whose list it's on is active" {
  play(() => {
    Scene { ann, bo, mo, id } = set_up_correction()
    (bo_id, (cy, cy_id)) = (id_of(mo, "bo"), invited("cy"))
    for reference in ["#42", "#43"] { _ = send_to(bo, reference, id) }
    for reference in ["#43", "#44"] { _ = send_to(ann, reference, id) }
    _ = send_to(cy, "#45", id)
    ask_about(ann, "#41")
    ask_about(ann, "#44")
    withdraw_from(ann, "#44")
    mo.send(Server.people.set_disabled(bo_id, true))
    signed_in("admin").send(Server.people.set_role(cy_id, :newcomer))

    tab = mo.open_tab("/progress")
    expect tab.texts(css(".stats dd")) == ["5", "3", "0", "1"]
    expect tab.texts(css("td .correctors")) == [
      "ann Asked for cover: The thread is locked",
      "bo Not active",
      "bo Not active ann",
      "ann",
      "cy Not active",
    ]
    tab.click("Only those that need someone")
    expect tab.texts(css("td a")) == ["#41", "#42", "#45"]
      and tab.count(css("td .badge.danger")) == 3
    tab.type("Whose list", "bo")
    expect tab.texts(css("td a")) == ["#42"]
    tab.click("Only those that need someone")
    expect tab.texts(css("td a")) == ["#42", "#43"]
  })
}

test "people with the same name are told apart" {
  play(() => {
    Scene { bo, mo, id, .. } = set_up_correction()
    cy = new_helper("cy")
    _ = bo.send(Server.account.rename(Edit.of("bo", " Ann")))
    _ = cy.send(Server.account.rename(Edit.of("cy", "ann (ann@example.com)")))
    _ = send_to(bo, "#42", id)
    _ = send_to(cy, "#43", id)
    tab = mo.open_tab("/progress")
    expect tab.texts(css("td .correctors"))
      == ["ann (ann@example.com)", "Ann (bo@example.com)", "ann (ann@example.com) (cy@example.com)"]
    tab.type("Whose list", "Ann (bo@example.com)")
    expect tab.texts(css("td a")) == ["#42"]
  })
}

// ## Handing over

test "a maintainer hands over a conversation, or all of a narrowed list's pages" {
  play(() => {
    Scene { ann, bo, mo, id } = set_up_correction()
    (cy, cy_id) = invited("cy")
    for number in 1..=30 { _ = send_to(bo, "ticket {number}", id) }
    mo.send(Server.people.invite("di", "di@example.com", :helper))
    tab = mo.open_tab("/progress")
    expect tab.texts(css("[name=taker_id] option"))
      == ["Choose a taker", "Admin", "ann", "bo", "cy", "mo"]
    expect tab.is_disabled("Hand over 0 conversations")
    tab.type("Whose list", "bo")
    tab.click("Choose all 30")
    tab.type("Taker", "cy")
    tab.click("Hand over 30 conversations")
    expect to_correct(cy).size == 30 and to_correct(bo).is_empty() and to_correct(ann) == ["#41"]
    expect tab.count(css("td a")) == 0

    tab.type("Whose list", "Everyone's lists")
    tab.click("Select #41")
    tab.type("Taker", "mo")
    tab.click("Hand over 1 conversation")
    expect to_correct(mo) == ["#41"] and tab.texts(css("td .correctors"))[0] == "mo"
    mo.send(Server.people.set_disabled(cy_id, true))
    expect becomes_true(15s, () => tab.texts(css(".stats dd")) == ["31", "30", "0", "1"])
  })
}

test "his save is refused if what he chose has moved on, even though his screen has followed" {
  play(() => {
    Scene { ann, bo, mo, id } = set_up_correction()
    cy = new_helper("cy")
    _ = send_to(ann, "#42", id)
    tab = mo.open_tab("/progress")
    tab.type(each("Whose list", "Search"), "ann")
    tab.click("Choose all 2")
    tab.type("Taker", "bo")
    _ = ann.send(Server.corrections.follow_up(Seen.of(ann.send(Server.corrections.mine())[1].due)))
    expect becomes_true(15s, () => tab.is_visible("No longer waiting"))
    tab.click("Hand over 2 conversations")
    expect tab.has_text(
      css("body"),
      "Nothing was handed over, because #42 no longer needs correcting.",
    )
    expect tab.texts(css("td a")) == ["#41"] and to_correct(ann) == ["#41"]

    tab.click("Select #41")
    hand_to(new_maintainer("mel"), "cy")
    expect becomes_true(15s, () => tab.texts(css("td .correctors")) == ["cy"])
    tab.click("Hand over 1 conversation")
    expect tab.has_text(css("body"), "#41 has been handed over or taken back since you chose it.")
    expect to_correct(cy) == ["#41"] and to_correct(bo).is_empty()
  })
}

test "if the taker has been disabled meanwhile, nothing is handed over and his choice stays" {
  play(() => {
    Scene { ann, mo, .. } = set_up_correction()
    bo_id = id_of(mo, "bo")
    tab = mo.open_tab("/progress")
    tab.click("Select #41")
    tab.type("Taker", "bo")
    mo.send(Server.people.set_disabled(bo_id, true))
    has_followed = each(false, true)
    if has_followed { wait(15s) }
    tab.click("Hand over 1 conversation")
    expect to_correct(ann) == ["#41"] and tab.is_checked("Select #41")
    expect tab.value("Taker") == ""
    expect has_followed or tab.has_text(css("main form"), "Choose someone who is active")
  })
}
