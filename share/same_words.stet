// Which replies, or which corrections, say the same thing. The server marks versions together if
// their replies do. The forms say so first, and also name the versions that share a correction.
import unicode

// Two texts have the same words if this is the same for both.
pub fn bare_words(text: Str) -> Str { unicode.trim(text) }
