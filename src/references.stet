// Works out when two references name the same conversation. Taking one conversation for two only
// lists it twice, but taking two for one would let a single tick clear both. So this ignores only
// the differences that are known not to matter.
import codec
import sha256
import unicode
import url

// This is a hash, so that a key or an address that has it doesn't give the reference away.
pub fn conversation_id(reference: Str) -> Text {
  codec.hex(sha256.sha256(canonical(reference))[..16])
}

fn canonical(reference: Str) -> Text {
  trimmed = unicode.trim(reference)
  if canonical_link(trimmed) is some(link) { return link }

  words = unicode.words(trimmed).join(" ")
  if may_hold_link(words) { words } else { unicode.lower(words) }
}

// Case can be all that tells two links apart, even if they have no scheme or are in a sentence.
fn may_hold_link(reference: Str) -> Bool { reference.has('/') or reference.has('=') }

// Returns none for anything but a web address.
fn canonical_link(reference: Str) -> Text? {
  (opening, some(rest)) = reference.cut_text("://") else return none
  site_size = rest.bytes.find_in(ascii_set("/?#")) else rest.size
  site = rest[..site_size]

  // `url` only reads hosts in ASCII, so it's given a stand-in for any other.
  accented = accented_host(site)
  ascii_site = if accented is some(name) { "stand-in{site[name.size..]}" } else { Text(site) }
  written: Text = "{opening}://{ascii_site}{unescape_accents(rest[site_size..])}"

  // Repairing a valid link can change it, and saved uses have the id of the link as it is.
  address = if url.parse(written) is none { try url.repair(written) } else { written }
  parts = try url.parse(address)
  scheme = try parts.normalized_scheme()
  if scheme != "http" and scheme != "https" { return none }

  host = if accented is some(name) { normalized(name) } else { try parts.normalized_host() }
  var link: Text = "https://{host.strip_prefix("www.") else host}"
  if parts.port is some(port) { link += ":{port}" }
  link += parts.path.strip_suffix("/") else parts.path
  if parts.query is some(query) { link += "?{query}" }
  if parts.fragment is some(fragment) and not is_comment(fragment) { link += "#{fragment}" }
  link
}

// The host in what lies between a link's "://" and its path, if it has letters outside ASCII.
fn accented_host(site: Str) -> Str? {
  name = site.cut(':').0
  is_name = name.chars.all(c => unicode.is_word_char(c) or c is '.' | '-')
  if is_name and name.char_count() < name.size and not site.has('@') { name } else { none }
}

// This goes a letter at a time, as browsers do. Otherwise a last "Σ" would give another host's "ς".
fn normalized(host: Str) -> Text {
  var lower = ""
  for c in (host.strip_suffix(".") else host).chars { lower += unicode.lower("{c}") }
  lower
}

// Other escapes stay, since "%2F" needn't mean what "/" does.
fn unescape_accents(text: Str) -> Text {
  var plain = "", at = 0
  while text[at..].find('%') is some(offset) {
    plain += text[at..at + offset]
    at += offset
    accent = escaped_accent(text[at..])
    plain += accent else "%"
    at += if accent is some(found) { 3 * found.size } else { 1 }
  }

  plain + text[at..]
}

// The character outside ASCII whose escapes start this text.
fn escaped_accent(text: Str) -> Text? {
  for size in 2..=4 {
    escapes = text.first_bytes(3 * size)
    if escapes.size == 3 * size
        and escapes.percent_decode() is some(found)
        and found.size == size
        and found.char_count() == 1 {
      return found
    }
  }

  none
}

// On GitHub and GitLab, these point to one comment in a thread. Any other fragment is kept, since
// on Zulip or Matrix that's what names the conversation.
const comment_anchors: [Str] = [
  "issue-", "issuecomment-", "pullrequestreview-", "discussion_r", "discussioncomment-",
  "commitcomment-", "gistcomment-", "note_",
]

fn is_comment(fragment: Str) -> Bool {
  comment_anchors.any(anchor => fragment.strip_prefix(anchor)?.parse_digits(10) is not none)
}
