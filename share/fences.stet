// The lines of three backticks that set a reply's code apart.

// Returns the language that a fence names, which may be "", or none if the line isn't a fence.
pub fn language_on(line: Str) -> Str? {
  name = (try line.strip_prefix("```")).trim()
  if name.has('`') or name.has(' ') { none } else { name }
}
