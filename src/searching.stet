// Searching by words, for the library and for the record of where answers were sent.
import text_search

// Each word is looked for in every row, so this limits what one search can cost.
const max_words = 50

pub type SearchWords = List<Text> where it.size <= max_words

pub fn words_of(search: Str) -> SearchWords {
  if search.is_blank() { return [] }
  var words = text_search.fold(search).words().list().map(word => Text(word))
  words.truncate(max_words)
  words
}

pub fn has_words(text: Str, words: SearchWords) -> Bool {
  if words.is_empty() { return true }
  folded = text_search.fold(text)
  words.all(word => folded.contains(word))
}
