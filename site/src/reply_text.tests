table Piece | text: Str {
  fence     | "\n```"
  backtick  | "`"
  word      | "make"
  space     | " "
  new_line  | "\n"
}

fn without_markup(text: Str) -> Text { text.replace("`", "").words().list().join("") }

test "the blocks have all of a text, in order, but for its backticks and spacing" (
  pieces: List<Piece>,
) {
  text = pieces.map(piece => piece.text).join("")
  shown = blocks(text).map(block => match block {
    :prose(words) => copy words
    :code(language, source) => language + source
  })

  expect without_markup(shown.join("")) == without_markup(text)
}
