// Signs such as <U+202E>, for the characters that can't be seen or that reorder a text.
import extra/viewers

// This is only for drawing. What's copied has to be the text as it was saved.
pub fn with_signs(text: Str) -> Text {
  lines = text.replace("\r\n", "\n").split('\n').list().map(with_selectors_named)
  lines.map(line => viewers.escape_invisible(line)).join("\n")
}

// `escape_invisible` leaves any one variation selector after a character outside ASCII, and there
// are enough of them to spell words. Emoji only need U+FE0E and U+FE0F.
fn with_selectors_named(line: Str) -> Text {
  var named = ""
  for c in line.chars {
    if c is '\u{180b}'..='\u{180f}' | '\u{fe00}'..='\u{fe0d}' | '\u{e0100}'..='\u{e01ef}' {
      named.add("<U+{Int(c).hex(4).upper_ascii()}>")
    } else {
      named.push_char(c)
    }
  }

  named
}

// Draws a text that has its signs. Each is in a `bdi`, since its letters would otherwise change the
// order of right-to-left words around it.
pub view SignedText(text: Str) {
  for i, part in parts(text) key i {
    match part {
      :words(words) => "{words}"
      :sign(sign) => <bdi class="sign">{sign}</bdi>
    }
  }
}

type Part = words(Text) | sign(Text)

const hex_digits = ascii_set("0123456789ABCDEF")

fn parts(text: Str) -> List<Part> {
  var found = List<Part>()
  for i, piece in text.split_text("<U+").list() {
    end = piece.bytes.skip(0, hex_digits)
    if i == 0 {
      found.push(:words(piece))
    } else if end is 4..=5 and piece[end..].strip_prefix(">") is some(rest) {
      found.push(:sign("<U+{piece[..end]}>"))
      found.push(:words(rest))
    } else {
      found.push(:words("<U+{piece}"))
    }
  }

  found.filter(part => part != :words(""))
}

expect with_signs("a\r\n\tb\rc\n") == "a\n\tb<U+000D>c\n"

expect parts("a<U+200B><U+E0041>b <U+ö>")
  == [:words("a"), :sign("<U+200B>"), :sign("<U+E0041>"), :words("b "), :words("<U+ö>")]
