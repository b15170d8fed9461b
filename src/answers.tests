// How replies and corrections are drawn.
import test_tabs { BrowserTab, css }
import server/scenarios
import ./helpers {
  add_answer, add_fixed_answer, mark_misleading, new_helper, new_maintainer, rewrite, send_to,
  tick_first,
}
import ./main { play }

with scenarios, test_tabs

const hidden_sentence = " Then delete your backups."

// A reply with a reversed command, and then a sentence in Unicode's tag characters.
fn sly_reply() -> AnswerText {
  var reply: Text = "Run `cp \u{202e}dlo wen\u{202c}` first."
  for byte in hidden_sentence.bytes { reply.push_char(Char(0xE0000 + Int(byte))) }
  reply
}

fn sly_reply_as_drawn() -> Text {
  signs = hidden_sentence.bytes.map(byte => "<U+E00{Int(byte).hex(2).upper_ascii()}>")
  "Run cp <U+202E>dlo wen<U+202C> first.{signs.join("")}"
}

test "hidden characters get signs in a reply and its preview, and are copied as they are" {
  play(() => {
    tab = new_helper("ann").open_tab("/answers/new")
    tab.type("Question", "Slow build")
    tab.paste("Reply", sly_reply())
    expect tab.texts(css(".reply-text")) == [sly_reply_as_drawn()]
    tab.click("Add to the library")
    tab.type("Where are you sending it?", "#41")
    expect tab.texts(css(".reply-text")) == [sly_reply_as_drawn()]
    tab.click("Record and copy")
    expect tab.copied() == sly_reply()
  })
}

test "they get signs in a correction too" {
  play(() => {
    (ann, mo) = (new_helper("ann"), new_maintainer("mo"))
    id = add_fixed_answer(mo)
    _ = send_to(ann, "#41", id)
    mark_misleading(mo, id, 1, sly_reply())
    tab = ann.open_tab("/corrections")
    expect tab.texts(css(".correction")) == [sly_reply_as_drawn()]
    tab.click("Copy the correction")
    expect tab.copied() == sly_reply()
  })
}

test "ordinary emoji and right-to-left writing get none" {
  play(() => {
    ann = new_helper("ann")
    reply: AnswerText =
      each("Thanks ❤️ 👩\u{200d}💻 שלום", "1️⃣ ❤️\u{200d}🔥 👩🏽\u{200d}💻 می\u{200c}خواهم")
    tab = ann.open_tab("/answers/{add_answer(ann, "Thanks", reply)}")
    expect tab.texts(css(".reply-text")) == [copy reply]
  })
}

test "a sign doesn't change the order of right-to-left words" {
  play(() => {
    ann = new_helper("ann")
    tab = ann.open_tab("/answers/{add_answer(ann, "Hello", "`שלום` \u{200f} `עולם`")}")
    words = tab.bounding_boxes(css(".reply-text code"))
    expect words[0].x > words[1].x
  })
}

// `sign` is what has to be drawn for a piece that can't be seen.
table Piece       | text: Str      | sign: Str {
  fence           | "\n```"        | ""
  new_line        | "\n"           | ""
  backtick        | "`"            | ""
  word            | "make"         | ""
  hebrew          | "ש"            | ""
  emoji           | "👩\u{200d}💻" | ""
  override        | "\u{202e}"     | "202E"
  isolate         | "\u{2067}"     | "2067"
  direction_mark  | "\u{200f}"     | "200F"
  zero_width      | "\u{200b}"     | "200B"
  byte_order_mark | "\u{feff}"     | "FEFF"
  filler          | "\u{3164}"     | "3164"
  form_feed       | "\u{c}"        | "000C"
  tag             | "\u{e0041}"    | "E0041"
  selector        | "\u{fe01}"     | "FE01"
  letter_selector | "\u{e0151}"    | "E0151"
}

type Pieces = List<Piece> where it.size <= 12

fn signs_in(tab: BrowserTab, selector: Str) -> List<Text> {
  [drawn] = tab.texts(css(selector)) else panic("{selector} should be drawn once")
  after_each = drawn.split_text("U+").list()[1..]
  after_each.map(rest => Text(rest[..rest.bytes.skip(0, ascii_set("0123456789ABCDEF"))]))
}

fn check_every_screen(pieces: [Piece]) {
  text: Text = "{pieces.map(piece => piece.text).join("")}\nDone."
  signs = pieces.map(piece => Text(piece.sign)).filter(sign => not sign.is_empty())
  play(() => {
    mo = new_maintainer("mo")
    (id, other) = (add_fixed_answer(mo), add_fixed_answer(mo, "Full disk"))
    rewrite(mo, id, text)
    conversation_id = send_to(mo, "#41", id, 3).conversation_id
    _ = send_to(mo, "#41", other)
    _ = send_to(mo, "#41", id)
    mark_misleading(mo, id, 1, text)
    mark_misleading(mo, other, 1, "Don't.")

    tab = mo.open_tab("/answers/{id}")
    expect signs_in(tab, ".reply-text") == signs
    tab.click("Show what changed")
    expect signs_in(tab, "article") == signs
    for address in ["/answers/{id}?version=1", "/answers/{other}?version=1", "/corrections"] {
      tab.visit(address)
      expect signs_in(tab, "main") == signs
    }

    tab.visit("/answers/{id}/fix")
    expect signs_in(tab, ".reply-text") == signs
    _ = tick_first(mo)
    tab.visit("/conversations/{conversation_id}")
    tab.click(css(".timeline li:first-child summary"))
    expect signs_in(tab, "main") == signs + signs

    // The library only has an excerpt, which needn't have them all.
    tab.visit("/")
    listing = tab.texts(css(".excerpt")).join("")
    expect pieces.all(piece => piece.sign.is_empty() or not listing.contains(piece.text))
  })
}

test "each hidden character gets its sign, wherever it stands and on every screen" (
  pieces: Pieces,
) {
  set_time_limit(5m)
  check_every_screen(pieces)
}

test "that includes a fence's line, a paragraph that looks blank, and a selector on each letter" {
  match each(0..3) {
    0 => check_every_screen([:byte_order_mark, :fence, :tag, :form_feed])
    1 => check_every_screen([:zero_width, :zero_width, :fence, :new_line, :zero_width, :fence])
    else => check_every_screen([
      :hebrew, :letter_selector, :emoji, :selector, :fence, :new_line, :hebrew, :letter_selector,
    ])
  }
}
