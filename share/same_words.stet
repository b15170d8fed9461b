// Which versions say the same thing. The server marks them together, and the forms say so first.
import unicode

// Two replies have the same words if this is the same for both.
pub fn bare_words(reply: Str) -> Str { unicode.trim(reply) }
