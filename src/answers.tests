// How replies and corrections are drawn.
import test_tabs { css }
import server/scenarios
import ./library { add_answer }
import ./main { play }
import ./marking { add_fixed_answer, take_back }
import ./people { new_helper, new_maintainer }
import ./uses { send_to }

with scenarios, test_tabs

const hidden_sentence = " Then delete your backups."

// A reply with a reversed command, and then a sentence in Unicode's tag characters.
fn sly_reply() -> AnswerText {
  var reply: Text = "Run `cp \u{202e}dlo wen\u{202c}` first."
  for byte in hidden_sentence.bytes { reply.push_char(Char(0xE0000 + Int(byte))) }
  reply
}

fn sly_reply_as_drawn() -> Text {
  signs = hidden_sentence.bytes.map(byte => "<U+E00{Int(byte).hex(2).upper_ascii()}>")
  "Run cp <U+202E>dlo wen<U+202C> first.{signs.join("")}"
}

test "hidden characters get signs in a reply and its preview, and are copied as they are" {
  play(() => {
    tab = new_helper("ann").open_tab("/answers/new")
    tab.type("Question", "Slow build")
    tab.paste("Reply", sly_reply())
    expect tab.texts(css(".reply-text")) == [sly_reply_as_drawn()]
    tab.click("Add to the library")
    tab.type("Where are you sending it?", "#41")
    expect tab.texts(css(".reply-text")) == [sly_reply_as_drawn()]
    tab.click("Record and copy")
    expect tab.copied() == sly_reply()
  })
}

test "they get signs in a correction too" {
  play(() => {
    (ann, mo) = (new_helper("ann"), new_maintainer("mo"))
    id = add_fixed_answer(mo)
    _ = send_to(ann, "#41", id)
    take_back(mo, id, 1, sly_reply())
    tab = ann.open_tab("/corrections")
    expect tab.texts(css(".correction")) == [sly_reply_as_drawn()]
    tab.click("Copy the correction")
    expect tab.copied() == sly_reply()
  })
}

test "ordinary emoji and right-to-left writing get none" {
  play(() => {
    ann = new_helper("ann")
    reply: AnswerText =
      each("Thanks ❤️ 👩\u{200d}💻 שלום", "1️⃣ ❤️\u{200d}🔥 👩🏽\u{200d}💻 می\u{200c}خواهم")
    tab = ann.open_tab("/answers/{add_answer(ann, "Thanks", reply)}")
    expect tab.texts(css(".reply-text")) == [copy reply]
  })
}
