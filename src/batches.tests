import test_tabs { BrowserTab, css }
import server/scenarios { TestClient, wait }
import ./corrections { tick_first, to_correct }
import ./handovers { choose_all }
import ./main { play }
import ./marking { add_fixed_answer, take_back }
import ./people { id_of, new_helper, new_maintainer }
import ./references { conversation_id }
import ./uses { send_to }

with scenarios, test_tabs

data Cast { ann: TestClient, bo: TestClient, mo: TestClient, a: Text }

// Ann has sent version 1 of A to #41, #42 and #43, Bo has sent it to #50, and Mo has marked it.
fn set_up() -> Cast {
  (ann, bo, mo) = (new_helper("ann"), new_helper("bo"), new_maintainer("mo"))
  a = add_fixed_answer(mo)
  for number in 41..=43 { _ = send_to(ann, "#{number}", a) }
  _ = send_to(bo, "#50", a)
  take_back(mo, a, 1, "Don't delete it.")
  Cast { ann, bo, mo, a }
}

// The id of a second answer, whose version 1 is marked.
fn add_bad_answer(maintainer: TestClient) -> Text {
  id = add_fixed_answer(maintainer, "Full disk")
  take_back(maintainer, id, 1, "That frees nothing.")
  id
}

fn hand_to(maintainer: TestClient, reference: Str, name: Str) {
  chosen = choose_all(maintainer).filter(it => it.conversation_id == conversation_id(reference))
  maintainer.send(Server.handovers.hand_over(chosen, id_of(maintainer, name)))
}

fn open_page(person: TestClient, answer_id: Str) -> BrowserTab {
  person.open_tab("/answers/{answer_id}?version=1")
}

fn listed(tab: BrowserTab) -> List<Text> { tab.texts(css(".batch .reference")) }

// ## The list

test "a misleading version lists only the reader's own conversations" {
  play(() => {
    Cast { ann, bo, mo, a } = set_up()
    wait(3h)
    tab = open_page(ann, a)
    expect tab.texts(css(".batch h2")) == ["3 conversations for you to correct"]
    expect tab.texts(css(".batch li"))
      == ["#41", "#42", "#43"].map(it => "{it} Sent by ann 3 hours ago")
    expect listed(open_page(bo, a)) == ["#50"]
    for person in [new_helper("cy"), mo] { expect open_page(person, a).count(css(".batch")) == 0 }

    tab.click("Read version 2")
    expect tab.count(css(".batch")) == 0
    tab.click("Read version 1")
    tab.click("#42")
    expect tab.address() == "/conversations/{conversation_id("#42")}"
  })
}

test "it's in the order of her list, and leaves out where the version is someone else's" {
  play(() => {
    Cast { ann, bo, mo, a } = set_up()
    b = add_bad_answer(mo)
    for number in [43, 42] { _ = send_to(ann, "#{number}", b) }
    _ = send_to(bo, "#41", b)
    expect listed(open_page(ann, b)) == ["#42", "#43"]
    expect listed(open_page(bo, a)) == ["#50"] and to_correct(bo) == ["#50", "#41"]
  })
}

test "a conversation shows everyone's sendings, and any other correction that it needs" {
  play(() => {
    Cast { ann, bo, mo, a } = set_up()
    _ = send_to(bo, "#41", a)
    _ = send_to(bo, "#42", add_bad_answer(mo))
    wait(3h)
    expect open_page(ann, a).texts(css(".batch li")) == [
      "#41 Sent by ann 3 hours ago, and by bo 3 hours ago",
      "#42 Sent by ann 3 hours ago It needs this correction too Full disk Version 1, sent by bo 3 hours ago That frees nothing. Send the fixed answer too",
      "#43 Sent by ann 3 hours ago",
    ]
  })
}

test "the list follows what others do" {
  play(() => {
    Cast { ann, bo, mo, a } = set_up()
    (anns, bos) = (open_page(ann, a), open_page(bo, a))
    _ = tick_first(ann)
    hand_to(mo, "#43", "bo")
    wait(15s)
    expect listed(anns) == ["#42"] and listed(bos) == ["#43", "#50"]
  })
}
