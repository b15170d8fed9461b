import test_tabs { BrowserTab, css }
import server/scenarios { wait }
import ./helpers {
  Scene, add_answer, add_fixed_answer, mark_misleading, new_helper, new_maintainer, send_to,
  set_up_correction,
}
import ./main { play }
import ./uses

fn listed(tab: BrowserTab) -> List<Text> { tab.texts(css(".row-link")) }

test "a helper's table has her own uses, and a maintainer's has everyone's"
    with scenarios, test_tabs {
  play(() => {
    Scene { ann, bo, mo, id } = set_up_correction()
    expect bo.open_tab("/conversations").has_text(css("main"), "Nothing has been recorded yet.")
    _ = send_to(bo, "#42", id, 2)
    _ = send_to(ann, "#43", add_answer(mo, "Full disk", "Tidy up."))
    expect listed(ann.open_tab("/conversations")) == ["#43", "#41"]

    wait(2h)
    tab = mo.open_tab("/conversations")
    expect tab.texts(css("tbody tr")) == [
      "#43 Full disk Version 1 ann 2 hours ago Still stands",
      "#42 Slow build Version 2 bo 2 hours ago Still stands",
      "#41 Slow build Version 1 ann 2 hours ago Needs correcting",
    ]
    tab.visit("/conversations?sort=title")
    expect listed(tab) == ["#43", "#41", "#42"]
    tab.visit("/conversations?filter=status:needs_correcting")
    expect listed(tab) == ["#41"]
    tab.visit("/conversations?search=slow+bo")
    expect listed(tab) == ["#42"]
    tab.visit("/answers/{id}")
    tab.click("See where it was sent")
    expect listed(tab) == ["#42", "#41"]
  })
}

test "the table sorts by conversation, by helper and by status" with scenarios, test_tabs {
  play(() => {
    (ann, bo, cy) = (new_helper("ann"), new_helper("bo"), new_helper("cy"))
    mo = new_maintainer("mo")
    id = add_fixed_answer(mo)
    _ = send_to(cy, "b", id, 2)
    _ = send_to(ann, "C", id)
    _ = bo.send(Server.uses.strike_out(send_to(bo, "a", id).use_id))
    mark_misleading(mo, id, 1, "Don't.")

    tab = mo.open_tab("/conversations?sort=reference")
    expect listed(tab) == ["a", "b", "C"]
    tab.visit("/conversations?sort=sender")
    expect listed(tab) == ["C", "a", "b"]
    tab.visit("/conversations?sort=status")
    expect listed(tab) == ["C", "b", "a"]
    expect tab.texts(css("td .badge")) == ["Needs correcting", "Still stands", "Not sent"]
    tab.visit("/conversations?sort=-status")
    expect listed(tab) == ["a", "b", "C"]
  })
}

test "the second page starts where the first one ends" with scenarios {
  play(() => {
    ann = new_helper("ann")
    id = add_answer(ann, "Slow build", "Wait.")
    for number in 1..=27 { _ = send_to(ann, "#{number}", id) }
    second = ann.send(Server.use_log.entries(none, Query { page: 2, page_size: 25 }))
    expect second.total == 27 and second.rows.map(entry => copy entry.reference) == ["#2", "#1"]
  })
}

test "a long reference doesn't push the status out of view" with scenarios, test_tabs {
  play(() => {
    Scene { ann, mo, id, .. } = set_up_correction()
    _ = send_to(ann, "https://forum.example/t/{"hangs".repeat(40)}", id)
    tab = mo.open_tab("/conversations")
    expect tab.bounding_boxes(css("td .badge")).all(box => box.x + box.width < 1250.0)
  })
}
