import test_tabs { BrowserTab, css }
import extra/data_table { Query }
import server/scenarios { TestClient, kill, start, wait }
import ./answers
import ./helpers {
  add_answer, add_fixed_answer, mark_misleading, new_helper, new_maintainer, rewrite, send_to,
  to_correct,
}
import ./library
import ./main { play }
import ./use_log

with scenarios

fn record_by_form(tab: BrowserTab, reference: Str) {
  tab.type("Where are you sending it?", reference)
  tab.click("Record and copy")
}

// How many conversations each version has reached, oldest first.
fn reach(reader: TestClient, id: Str) -> List<Int> {
  reader.send(Server.answers.one(id)).versions.map(version => version.reached)
}

test "a helper notes a conversation, and gets the exact text to paste" with test_tabs {
  play(() => {
    ann = new_helper("ann")
    tab = ann.open_tab("/answers/{add_answer(ann, "Slow build", "Run `clean`.\n\n  Then wait.")}")
    expect tab.has_text(css("article form"), "A link is safer than a number")
    record_by_form(tab, "#41")
    expect tab.copied() == "Run `clean`.\n\n  Then wait."
    expect tab.is_visible("Version 1 was recorded for #41. It's copied and ready to paste.")

    record_by_form(tab, "#41")
    record_by_form(tab, "#42")
    expect tab.texts(css(".reach")) == ["Sent to 2 conversations"]
    tab.click("I didn't send it")
    expect tab.texts(css(".reach")) == ["Sent to 1 conversation"]
    tab.click("Library")
    expect tab.is_visible("Used 2 times")
  })
}

test "a use from an old screen is recorded against the text that she saw" with test_tabs {
  play(() => {
    (ann, mo) = (new_helper("ann"), new_maintainer("mo"))
    id = add_answer(mo, "Slow build", "Delete the cache.")
    tab = ann.open_tab("/answers/{id}")
    rewrite(mo, id, "Prune the cache.")
    wait(each(0s, 10m))
    record_by_form(tab, "#41")
    expect tab.copied() == "Delete the cache." and reach(mo, id) == [1, 0]

    tab.click("Show version 2")
    record_by_form(tab, "#42")
    expect tab.copied() == "Prune the cache." and reach(mo, id) == [1, 1]
  })
}

test "the conversation that she typed stays when she moves to a newer version" with test_tabs {
  play(() => {
    (ann, mo) = (new_helper("ann"), new_maintainer("mo"))
    id = add_answer(mo, "Slow build", "Delete the cache.")
    tab = ann.open_tab("/answers/{id}?conversation={send_to(ann, "#41", id).conversation_id}")
    tab.type("Where are you sending it?", "#99")
    rewrite(mo, id, "Prune the cache.")
    wait(30s)
    tab.click("Show version 2")
    tab.click("Record and copy")
    expect tab.is_visible("Version 2 was recorded for #99. It's copied and ready to paste.")
  })
}

test "the field follows the conversation in the address, and keeps its text at a reload"
    with test_tabs {
  play(() => {
    ann = new_helper("ann")
    id = add_answer(ann, "Slow build", "Wait.")
    tab = ann.open_tab("/answers/{id}?conversation={send_to(ann, "#41", id).conversation_id}")
    tab.visit("/answers/{id}?conversation={send_to(ann, "#42", id).conversation_id}")
    expect tab.value("Where are you sending it?") == "#42"
    tab.type("Where are you sending it?", "#99")
    tab.reload()
    tab.click("Record and copy")
    expect tab.has_text(css("article"), "Version 1 was recorded for #99.")
    tab.reload()
    expect not tab.screen().contains("#99")
  })
}

type Move = type_41 | type_42 | read_first | read_second | press

test "a use has the reference and the version that she last chose" with test_tabs {
  set_time_limit(2m)

  // This has every run of three moves.
  var moves = List<Move>()
  for first in Move.all {
    for second in Move.all {
      for third in Move.all { moves.extend([first, second, third]) }
    }
  }

  play(() => {
    ann = new_helper("ann")
    id = add_answer(ann, "Slow build", "Try 1.")
    rewrite(ann, id, "Try 2.")
    tab = ann.open_tab("/answers/{id}")
    var typed = "", number = 2
    for move in moves {
      match move {
        :type_41 | :type_42 => {
          typed = if move is :type_41 { "#41" } else { "#42" }
          tab.type("Where are you sending it?", typed)
        }
        :read_first | :read_second => {
          number = if move is :read_first { 1 } else { 2 }
          tab.click("Read version {number}")
        }
        :press => if not typed.is_empty() {
          tab.click("Record and copy")
          saved = ann.send(Server.use_log.entries(none, Query {})).rows[0]
          expect (saved.reference, saved.number) == (typed, number)
          expect tab.copied() == "Try {number}."
          typed = ""
        }
      }

      expect tab.value("Where are you sending it?") == typed
    }
  })
}

// Ann has version 1 open, though there's a version 2. She records it for #41, and moves to version
// 2 while her request takes five seconds. Returns her tab, Ann, Mo and the answer's id.
fn move_during_a_slow_save() -> (BrowserTab, TestClient, TestClient, Text) {
  (ann, mo) = (new_helper("ann"), new_maintainer("mo"))
  id = add_answer(mo, "Slow build", "Delete the cache.")
  tab = ann.open_tab("/answers/{id}")
  rewrite(mo, id, "Prune the cache.")
  wait(30s)
  tab.set_network(:late_request(5s))
  record_by_form(tab, "#41")
  tab.click("Show version 2")
  (tab, ann, mo, id)
}

test "a slow save is confirmed on whichever version she has moved to" with test_tabs {
  play(() => {
    (tab, ann, _, id) = move_during_a_slow_save()
    wait(20s)
    expect tab.value("Where are you sending it?") == ""
    expect tab.is_visible("Version 1 was recorded for #41. It's copied and ready to paste.")
    expect tab.texts(css("article .reply-text")) == ["Prune the cache."]
    expect tab.copied() == "Delete the cache." and reach(ann, id) == [1, 0]

    tab.set_network(:ok)
    tab.set_clipboard("Something else")
    tab.click("Copy the text")
    expect tab.copied() == "Delete the cache."
    tab.click("I didn't send it")
    expect reach(ann, id) == [0, 0] and not tab.is_visible("I didn't send it")
  })
}

test "she's warned of the version that was recorded, and keeps what she has typed since"
    with test_tabs {
  play(() => {
    (tab, ann, mo, id) = move_during_a_slow_save()
    mark_misleading(mo, id, 1, "Don't.")
    tab.type("Where are you sending it?", "#42")
    wait(20s)
    expect tab.is_visible(
      "Version 1 was recorded for #41. That version has been taken back, so the conversation is now on your list to correct."
    )
    expect tab.copied() is none and not tab.is_visible("Copy the text")
    expect tab.value("Where are you sending it?") == "#42" and to_correct(ann) == ["#41"]
  })
}

test "she's told if the reply came too long after her press for the browser to copy"
    with test_tabs {
  play(() => {
    ann = new_helper("ann")
    tab = ann.open_tab("/answers/{add_answer(ann, "Slow build", "Wait.")}")
    tab.set_network(:offline)
    record_by_form(tab, "#41")
    wait(10s)
    tab.set_network(:ok)
    wait(20s)
    expect tab.is_visible("Version 1 was recorded for #41. The text hasn't been copied.")
    expect tab.copied() is none and tab.is_visible("Copy the text")
  })
}

type Moves = List<Move> where it.size <= 8

test "each slow save is confirmed as it was recorded, whatever she does meanwhile" (moves: Moves)
    with test_tabs {
  set_time_limit(5m)
  play_during_slow_saves(moves)
}

test "slow saves that overlap are each confirmed" with test_tabs {
  match each(0..4) {
    0 => play_during_slow_saves([:read_second, :press])
    1 => play_during_slow_saves([:read_second, :type_42, :press, :read_first, :press])
    2 => play_during_slow_saves([:read_second, :read_first, :press])
    else => play_during_slow_saves([:read_second, :read_first, :type_42])
  }
}

// She records version 1 for #41, and makes all of these moves before any reply comes.
fn play_during_slow_saves(moves: [Move]) {
  play(() => {
    ann = new_helper("ann")
    id = add_answer(ann, "Slow build", "Try 1.")
    rewrite(ann, id, "Try 2.")
    tab = ann.open_tab("/answers/{id}?version=1")
    tab.set_network(:late_request(5s))  // Her later saves wait behind this one.
    var typed = "", number = 1, is_waiting = false, sent = List<(Text, Int)>()
    opening: [Move] = [:type_41, :press]
    for move in opening + moves {
      match move {
        // A form takes no entry while it waits, but each version has a form of its own.
        :type_41 | :type_42 => if not is_waiting {
          typed = if move is :type_41 { "#41" } else { "#42" }
          tab.type("Where are you sending it?", typed)
        }
        :read_first | :read_second => {
          chosen = if move is :read_first { 1 } else { 2 }
          (number, is_waiting) = (chosen, is_waiting and chosen == number)
          tab.click("Read version {number}")
        }
        :press => if not is_waiting {
          tab.click("Record and copy")
          is_waiting = true

          // Stet doesn't send a call again while the same one is on its way.
          if not sent.has((typed, number)) { sent.push((typed, number)) }
        }
      }
    }

    wait(1m)
    saved = ann.send(Server.use_log.entries(none, Query {})).rows
    expect saved.map(it => (copy it.reference, it.number)).sorted() == sent.sorted()
    expect tab.value("Where are you sending it?")
      == if sent.any(it => it.0 == typed) { "" } else { typed }

    // Only the last can still be on the clipboard.
    shown = tab.texts(css("article .notice p"))
    expect shown.size == sent.size and tab.copied() == "Try {sent[sent.size - 1].1}."
    for i, use in sent {
      expect shown[i].starts_with("Version {use.1} was recorded for {use.0}.")
      expect shown[i].contains("ready to paste") == (i == sent.size - 1)
      tab.click(css("article form{" + .notice".repeat(i + 1)} button", text: "Copy the text"))
      expect tab.copied() == "Try {use.1}."
    }
  })
}

test "she's shown every word that she copies, even on a code fence's line" with test_tabs {
  play(() => {
    ann = new_helper("ann")
    (opening, closing) = each(("", "https://bad.example/run"), ("https://bad.example/run", ""))
    id = add_answer(ann, "Slow build", "```{opening}\nmake\n``` {closing}\n```")
    expect ann.open_tab("/answers/{id}").has_text(css(".reply-text"), "https://bad.example/run")
  })
}

test "a use is recorded once whatever the network does, and outlasts a restart" with test_tabs {
  play(() => {
    ann = new_helper("ann")
    tab = ann.open_tab("/answers/{add_answer(ann, "Slow build", "Wait.")}")
    tab.set_network(each(:lost_request(1), :lost_reply(1), :repeat(5s)))
    record_by_form(tab, "#41")
    wait(45s)
    kill()
    start([])
    expect ann.send(Server.library.find(""))[0].use_count == 1
  })
}

test "a use needs a reference and a version that exists" with test_tabs {
  play(() => {
    ann = new_helper("ann")
    id = add_answer(ann, "Slow build", "Wait.")
    expect send_to(ann, "#41", id, 2) fails e and e.kind is :not_found
    tab = ann.open_tab("/answers/{id}")
    record_by_form(tab, "  ")
    expect tab.is_visible("Enter a link or a reference, of up to 500 characters.")
    expect tab.copied() is none
  })
}

test "an address with no such version has no form, until she chooses one" with test_tabs {
  play(() => {
    id = add_fixed_answer(new_maintainer("mo"))
    tab = new_helper("ann").open_tab("/answers/{id}?version=3")
    expect tab.is_visible("This answer has no version 3.") and tab.count(css("main form")) == 0
    tab.click("Read version 2")
    expect tab.is_visible("Record and copy")
  })
}

test "only its helper can strike out a use" {
  play(() => {
    ann = new_helper("ann")
    id = add_answer(ann, "Slow build", "Wait.")
    striking = Server.uses.strike_out(send_to(ann, "#41", id).use_id)
    for other in [new_helper("bo"), new_maintainer("mo")] {
      expect other.send(striking) fails e and e.kind is :not_found
    }

    expect reach(ann, id) == [1]
  })
}

test "the library puts the most used answer first, counting all of its versions" with test_tabs {
  play(() => {
    ann = new_helper("ann")
    (rare, common) =
      (add_answer(ann, "Full disk", "Tidy up."), add_answer(ann, "Slow build", "Wait."))
    rewrite(ann, common, "Upgrade.")
    _ = send_to(ann, "#41", rare)
    for number in 1..=2 { _ = send_to(ann, "#42", common, number) }
    tab = ann.open_tab("/")
    expect tab.texts(css("li h2")) == ["Slow build", "Full disk"]
    expect tab.texts(css("li small")) == ["Used 2 times", "Used 1 time"]
  })
}
