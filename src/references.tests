fn is_same(first: Str, second: Str) -> Bool { conversation_id(first) == conversation_id(second) }

test "links to one thread name the same conversation" {
  expect is_same(
    "https://code.example/kiln/issues/7",
    each(
      " https://code.example/kiln/issues/7/ ",
      "http://WWW.Code.Example/kiln/issues/7",
      "https://code.example/kiln/issues/7#issuecomment-991",
      "https://code.example/kiln/issues/7#note_12",
    ),
  )
}

test "a link with accents names one conversation, however a browser copied it" {
  expect is_same(
    "https://forum.example/t/Größe",
    each("http://www.forum.example/t/Größe/#note_12", "https://forum.example/t/Gr%C3%B6%C3%9Fe"),
  )
}

test "links that may lead to different threads are kept apart" {
  expect not is_same("https://code.example/issues/7", "https://code.example/issues/71")
  expect not is_same("https://code.example/issues/7", "https://code.example:8443/issues/7")
  expect not is_same("https://forum.example/view?t=1", "https://forum.example/view?t=2")
  expect not is_same("https://chat.example/#narrow/topic/a", "https://chat.example/#narrow/topic/b")
  expect not is_same("https://paste.example/aB", "https://paste.example/Ab")
  expect not is_same("https://wiki.example/talk#note_on_a", "https://wiki.example/talk#note_on_b")
}

type Letter = Int where 0 <= it < 6
type Word = List<Letter> where 1 <= it.size <= 3

// With so few letters, two words often differ only in case.
fn spelled(word: Word) -> Text {
  letters: [Str] = ["a", "A", "ö", "Ö", "1", "%"]
  word.map(letter => letters[letter]).join("")
}

test "links to different threads are kept apart, however they're written" (one: Word, other: Word) {
  for (opening, closing) in [("", ""), ("<", ">"), ("See ", ""), ("", " (Zoe)")] {
    for site in ["https://chat.example", "https://bücher.example", "chat.example", "irc://chat"] {
      for place in ["/", "/a b/", "?t=", "/#/"] {
        start: Text = "{opening}{site}{place}"
        expect is_same("{start}{spelled(one)}{closing}", "{start}{spelled(other)}{closing}")
          == (one == other)
      }
    }
  }
}

test "other references are compared without their case or spacing" {
  expect is_same("Ticket  42 (Zoë)", " ticket 42 (ZOË)")
  expect is_same("ticket 42", each("ticket\u{a0}42", "ticket\u{3000}42"))
  expect not is_same("#42", each("#43", "42", "!42"))
}
