fn is_same(first: Str, second: Str) -> Bool { conversation_id(first) == conversation_id(second) }

test "links to one thread name the same conversation" {
  expect is_same(
    "https://code.example/kiln/issues/7",
    each(
      " https://code.example/kiln/issues/7/ ",
      "http://WWW.Code.Example/kiln/issues/7",
      "https://code.example/kiln/issues/7#issuecomment-991",
      "https://code.example/kiln/issues/7#note_12",
    ),
  )
}

test "a link with accents names one conversation, however a browser copied it" {
  expect is_same(
    "https://forum.example/t/Größe",
    each("http://www.forum.example/t/Größe/#note_12", "https://forum.example/t/Gr%C3%B6%C3%9Fe"),
  )
}

test "links that may lead to different threads are kept apart" {
  expect not is_same("https://code.example/issues/7", "https://code.example/issues/71")
  expect not is_same("https://code.example/issues/7", "https://code.example:8443/issues/7")
  expect not is_same("https://forum.example/view?t=1", "https://forum.example/view?t=2")
  expect not is_same("https://chat.example/#narrow/topic/a", "https://chat.example/#narrow/topic/b")
  expect not is_same("https://paste.example/aB", "https://paste.example/Ab")
  expect not is_same("https://wiki.example/talk#note_on_a", "https://wiki.example/talk#note_on_b")
  expect not is_same("https://chat.example/#narrow/a", "https://chat.example/#narrow/b")
  expect not is_same("https://forum.example/t/aB", "https://forum.example/t/Ab")
  expect not is_same("https://zoë:pw@a.example/7", "https://zoë:pw@b.example/7")
}

type Letter = Int where 0 <= it < 6
type Word = List<Letter> where 1 <= it.size <= 3

// With so few letters, two words often differ only in case.
fn spelled(word: Word) -> Text {
  letters: [Str] = ["a", "A", "ö", "Ö", "1", "%"]
  word.map(letter => letters[letter]).join("")
}

test "links to different threads are kept apart, however they're written" (one: Word, other: Word) {
  for (opening, closing) in [("", ""), ("<", ">"), ("See ", ""), ("", " (Zoe)")] {
    for site in ["https://chat.example", "https://bücher.example", "chat.example", "irc://chat"] {
      for place in ["/", "/a b/", "?t=", "/#/"] {
        start: Text = "{opening}{site}{place}"
        expect is_same("{start}{spelled(one)}{closing}", "{start}{spelled(other)}{closing}")
          == (one == other)
      }
    }
  }
}

table Host    | lower: Str            | upper: Str {
  plain       | "bucher.example"      | "Bucher.EXAMPLE"
  accented    | "bücher.example"      | "BÜCHER.example"
  with_port   | "bücher.example:8443" | "Bücher.example:8443"
  sigma       | "example.οδοσ"        | "example.ΟΔΟΣ"
  final_sigma | "example.οδος"        | "example.ΟΔΟς"
}

table Place | before: Str {
  path      | "/t/"
  odd_path  | "/a|b/"
  query     | "/view?t="
  fragment  | "/#narrow/"
}

table Anchor         | text: Str {
  issue              | "#issue-5"
  issue_comment      | "#issuecomment-991"
  review             | "#pullrequestreview-5"
  review_comment     | "#discussion_r123"
  commit_comment     | "#commitcomment-1"
  discussion_comment | "#discussioncomment-8"
  gist_comment       | "#gistcomment-3"
  gitlab_note        | "#note_12"
}

data Thread { host: Host, place: Place, word: Word, ending: Ending }

table Ending  | text: Str {
  plain       | ""
  three_bytes | "語"
  four_bytes  | "🔥"
}

type Escapes = unescaped | upper_case | lower_case

// Each way in which NOTES.md lets a thread's links differ.
data Spelling {
  is_secure: Bool,
  has_www: Bool,
  has_capitals: Bool,
  has_slash: Bool,
  escapes: Escapes,
  anchor: Anchor?,
}

fn link_to(thread: Thread, how: Spelling) -> Text {
  var link: Text = if how.is_secure { "https://" } else { "http://" }
  if how.has_www { link += "www." }
  link += if how.has_capitals { thread.host.upper } else { thread.host.lower }
  link += thread.place.before
  for c in (spelled(thread.word) + thread.ending.text).chars {
    letter: Text = "{c}"
    link += match how.escapes {
      :upper_case if letter.size > 1 => letter.percent_encode().upper_ascii()
      :lower_case if letter.size > 1 => letter.percent_encode().lower_ascii()
      else => letter
    }
  }

  if how.has_slash and thread.place is :path | :odd_path { link += "/" }
  if how.anchor is some(anchor) and thread.place is not :fragment { link += anchor.text }
  link
}

test "two links are one conversation just if they lead to one thread" (
  thread: Thread,
  other: Thread,
  first: Spelling,
  second: Spelling,
) {
  neighbors = [
    copy thread,
    Thread { ..thread, host: other.host },
    Thread { ..thread, place: other.place },
    Thread { ..thread, word: other.word },
  ]

  for neighbor in neighbors {
    expect is_same(link_to(thread, first), link_to(neighbor, second)) == (neighbor == thread)
  }
}

// A use that's recorded now has to join those that an earlier release saved.
test "a thread's plainest link keeps its id" {
  expect conversation_id("https://code.example/o/r/pull/7") == "9be61e965963e8379cd5ea9ca8ad4693"
  expect conversation_id("https://forum.example/t/Größe") == "6adc380855bda4757c696e3c9d1d74cd"
  expect conversation_id("https://bücher.example/t/7") == "d93d58665b52155e750844d0e94c4f22"
  expect conversation_id("https://wiki.example/a|b%2fc%f6") == "031c17ef699f8035ae6a03897e0f85cd"
}

test "other references are compared without their case or spacing" {
  expect is_same("Ticket  42 (Zoë)", " ticket 42 (ZOË)")
  expect is_same("ticket 42", each("ticket\u{a0}42", "ticket\u{3000}42"))
  expect not is_same("#42", each("#43", "42", "!42"))
}
