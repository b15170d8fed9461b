import test_tabs { css }
import server/scenarios { wait }
import ./corrections { set_up_correction, tick_first }
import ./main { play }
import ./marking { add_fixed_answer, take_back }
import ./people { invited, new_helper, new_maintainer }
import ./uses { send_to }

with scenarios, test_tabs

test "the figures count conversations, and not uses" {
  play(() => {
    ((ann, mo, build), bo) = (set_up_correction(), new_helper("bo"))
    _ = tick_first(ann)
    (disk, unused) = (add_fixed_answer(mo, "Full disk"), add_fixed_answer(mo, "No memory"))
    _ = send_to(ann, "#42", build)
    _ = send_to(bo, "#42", build)
    _ = send_to(bo, "#42", disk)
    _ = send_to(bo, "#43", disk)
    _ = send_to(ann, "#43", disk, 2)
    _ = send_to(bo, "#44", build, 2)
    wait(3h)
    take_back(mo, disk, 1, "That frees nothing.")
    take_back(mo, unused, 1, "That's not it.")
    wait(2h)

    tab = mo.open_tab("/progress")
    expect tab.texts(css(".stats dd")) == ["2", "1", "3"]
    expect tab.texts(css("tbody tr")) == ["#42 ann, bo 5 hours ago", "#43 bo 2 hours ago"]
    expect tab.texts(css(".retraction a")) == ["No memory", "Full disk", "Slow build"]
    expect tab.texts(css(".retraction p"))
      == ["It was never sent.", "0 of 2 corrected", "1 of 2 corrected"]
    bar = css(".retraction:last-child progress")
    expect tab.attribute(bar, "value") == "1" and tab.attribute(bar, "max") == "2"
  })
}

test "a maintainer follows up for a helper who has left" {
  play(() => {
    ((ann, ann_id), mo) = (invited("ann"), new_maintainer("mo"))
    id = add_fixed_answer(mo)
    _ = send_to(ann, "#41", id)
    mo.send(Server.people.set_disabled(ann_id, true))
    take_back(mo, id, 1, "Don't.")
    tab = mo.open_tab("/progress")
    tab.click("#41")
    tab.click("I've followed up in #41")
    tab.click("Progress")
    expect tab.texts(css(".stats dd")) == ["0", "1", "1"]
    expect tab.has_text(css("main"), "Nobody is waiting for a correction.")
  })
}

test "a helper isn't offered the team's progress, and can't get it" {
  play(() => {
    tab = new_helper("ann").open_tab("/")
    expect not tab.has_text(css("nav"), "Progress")
    tab.visit("/progress")
    expect tab.is_visible("Only a maintainer can do that.")
  })
}

test "advice that's sent after its mark has only been waiting since it was sent" {
  play(() => {
    (ann, mo, id) = set_up_correction()
    wait(3h)
    _ = send_to(ann, "#42", id)
    wait(2h)
    rows = mo.open_tab("/progress").texts(css("tbody tr"))
    expect rows == ["#41 ann 5 hours ago", "#42 ann 2 hours ago"]
  })
}
