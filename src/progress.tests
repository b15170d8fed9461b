import calls { Edit }
import test_tabs { css }
import server/scenarios { wait }
import ./account { signed_in }
import ./corrections { set_up_correction, tick_first }
import ./cover { ask_about, withdraw_from }
import ./main { play }
import ./marking { add_fixed_answer, take_back }
import ./people { invited, new_helper, new_maintainer }
import ./uses { send_to }

with scenarios, test_tabs

test "the figures count conversations, and not uses" {
  play(() => {
    ((ann, mo, build), bo) = (set_up_correction(), new_helper("bo"))
    _ = tick_first(ann)
    (disk, unused) = (add_fixed_answer(mo, "Full disk"), add_fixed_answer(mo, "No memory"))
    _ = send_to(ann, "#42", build)
    _ = send_to(bo, "#42", build)
    _ = send_to(bo, "#42", disk)
    _ = send_to(bo, "#43", disk)
    _ = send_to(ann, "#43", disk, 2)
    _ = send_to(bo, "#44", build, 2)
    wait(3h)
    take_back(mo, disk, 1, "That frees nothing.")
    take_back(mo, unused, 1, "That's not it.")
    wait(2h)

    tab = mo.open_tab("/progress")
    expect tab.texts(css(".stats dd")) == ["2", "0", "1", "3"]
    expect tab.texts(css("tbody tr")) == ["#42 ann bo 5 hours ago", "#43 bo 2 hours ago"]
    expect tab.texts(css(".retraction a")) == ["No memory", "Full disk", "Slow build"]
    expect tab.texts(css(".retraction p"))
      == ["It was never sent.", "0 of 2 corrected", "1 of 2 corrected"]
    bar = css(".retraction:last-child progress")
    expect tab.attribute(bar, "value") == "1" and tab.attribute(bar, "max") == "2"
  })
}

test "a maintainer follows up for a helper who has left" {
  play(() => {
    ((ann, ann_id), mo) = (invited("ann"), new_maintainer("mo"))
    id = add_fixed_answer(mo)
    _ = send_to(ann, "#41", id)
    mo.send(Server.people.set_disabled(ann_id, true))
    take_back(mo, id, 1, "Don't.")
    tab = mo.open_tab("/progress")
    tab.click("#41")
    tab.click("I've followed up in #41")
    tab.click("Progress")
    expect tab.texts(css(".stats dd")) == ["0", "0", "1", "1"]
    expect tab.has_text(css("main"), "Nobody is waiting for a correction.")
  })
}

test "a helper isn't offered the team's progress, and can't get it" {
  play(() => {
    tab = new_helper("ann").open_tab("/")
    expect not tab.has_text(css("nav"), "Progress")
    tab.visit("/progress")
    expect tab.is_visible("Only a maintainer can do that.")
  })
}

test "advice that's sent after its mark has only been waiting since it was sent" {
  play(() => {
    (ann, mo, id) = set_up_correction()
    wait(3h)
    _ = send_to(ann, "#42", id)
    wait(2h)
    rows = mo.open_tab("/progress").texts(css("tbody tr"))
    expect rows == ["#41 ann 5 hours ago", "#42 ann 2 hours ago"]
  })
}

test "a conversation needs someone if a request counts, or nobody whose list it's on is active" {
  play(() => {
    ((ann, mo, a), (bo, bo_id), (cy, cy_id)) = (set_up_correction(), invited("bo"), invited("cy"))
    for reference in ["#42", "#43"] { _ = send_to(bo, reference, a) }
    for reference in ["#43", "#44"] { _ = send_to(ann, reference, a) }
    _ = send_to(cy, "#45", a)
    ask_about(ann, "#41")
    ask_about(ann, "#44")
    withdraw_from(ann, "#44")
    mo.send(Server.people.set_disabled(bo_id, true))
    signed_in("admin").send(Server.people.set_role(cy_id, :newcomer))

    tab = mo.open_tab("/progress")
    expect tab.texts(css(".stats dd")) == ["5", "3", "0", "1"]
    expect tab.texts(css("td .correctors")) == [
      "ann Asked for cover: The thread is locked",
      "bo Not active",
      "bo Not active ann",
      "ann",
      "cy Not active",
    ]
    tab.click("Only those that need someone")
    expect tab.texts(css("td a")) == ["#41", "#42", "#45"]
      and tab.count(css("td .badge.danger")) == 3
    tab.type("Whose list", "bo")
    expect tab.texts(css("td a")) == ["#42"]
    tab.click("Only those that need someone")
    expect tab.texts(css("td a")) == ["#42", "#43"]
  })
}

test "people with the same name are told apart" {
  play(() => {
    ((_, mo, a), bo, cy) = (set_up_correction(), new_helper("bo"), new_helper("cy"))
    _ = bo.send(Server.account.rename(Edit.of("bo", " Ann")))
    _ = cy.send(Server.account.rename(Edit.of("cy", "ann (ann@example.com)")))
    _ = send_to(bo, "#42", a)
    _ = send_to(cy, "#43", a)
    tab = mo.open_tab("/progress")
    expect tab.texts(css("td .correctors"))
      == ["ann (ann@example.com)", "Ann (bo@example.com)", "ann (ann@example.com) (cy@example.com)"]
    tab.type("Whose list", "Ann (bo@example.com)")
    expect tab.texts(css("td a")) == ["#42"]
  })
}
