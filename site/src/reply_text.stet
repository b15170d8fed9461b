// Draws the text of a reply or a correction. Helpers paste these where Markdown is understood, so
// code is set apart here too. Everything else is shown as it was typed, with a sign for each
// hidden character. Those go in first, so that trimming a block can't drop one.
import extra/code_view
import extra/diff_view
import extra/prose_diff
import ../../share/fences
import ./signs { SignedText, with_signs }

pub view ReplyText(text: Str) {
  <div class="reply-text">
    for i, block in blocks(with_signs(text)) key i {
      match block {
        :prose(words) => <Prose text={words}/>
        :code(language, source) => <div class="code">
          // This is copied with the rest, and may be any word, so it mustn't be hidden.
          if not language.is_empty() { <small class="muted">{language}</small> }
          <code_view.Lines text={source} language={language} line_numbers={false} wrap={true}/>
        </div>
      }
    }
  </div>
}

pub view Changes(before: Str, after: Str) {
  <diff_view.Prose
    before={prose_diff.from_text(with_signs(before))}
    after={prose_diff.from_text(with_signs(after))}
    whole_text={true}
  />
}

view Prose(text: Str) {
  live parts = text.split('`').list().map(part => Text(part))

  <p>
    // An even number of parts means that a backtick has no partner.
    if @parts.size % 2 == 0 {
      <SignedText text={text}/>
    } else {
      for i, part in @parts key i {
        if i % 2 == 1 { <code><SignedText text={part}/></code> } else { <SignedText text={part}/> }
      }
    }
  </p>
}

type Block = prose(Text) | code(language: Text, source: Text)

fn blocks(text: Str) -> List<Block> {
  var found = List<Block>(), lines = List<Text>()
  var language: Text? = none  // This is none outside a fence.
  for line in text.lines() {
    // As in Markdown, only a bare fence closes a block.
    if fences.language_on(line) is some(name) and (language is none or name.is_empty()) {
      add_block(edit found, language, lines)
      lines.clear()
      language = if language is none { Text(name) } else { none }
    } else {
      lines.push(line)
    }
  }

  add_block(edit found, language, lines)
  found
}

fn add_block(edit found: List<Block>, language: Text?, lines: [Text]) {
  text = lines.join("\n")
  if text.is_blank() and (language else "").is_empty() { return }
  found.push(if language is some(name) { :code(name, text) } else { :prose(text.trim()) })
}

expect blocks("Run:\n\n```sh\nmake\n  test\n```\nDone.")
  == [:prose("Run:"), :code("sh", "make\n  test"), :prose("Done.")]

expect blocks("```\nnever closed") == [:code("", "never closed")]
expect blocks("```make``` is all") == [:prose("```make``` is all")]
