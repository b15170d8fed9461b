// Works out when two references name the same conversation. Taking one conversation for two only
// lists it twice, but taking two for one would let a single tick clear both. So this ignores only
// the differences that are known not to matter.
import codec
import sha256
import unicode
import url

// This is a hash, so that a key or an address that has it doesn't give the reference away.
pub fn conversation_id(reference: Str) -> Text {
  codec.hex(sha256.sha256(canonical(reference))[..16])
}

fn canonical(reference: Str) -> Text {
  trimmed = unicode.trim(reference)
  if canonical_link(trimmed) is some(link) { return link }

  words = unicode.words(trimmed).join(" ")
  if may_hold_link(words) { words } else { unicode.lower(words) }
}

// Case can be all that tells two links apart, even if they have no scheme or are in a sentence.
fn may_hold_link(reference: Str) -> Bool { reference.has('/') or reference.has('=') }

// Returns none for anything but a web address.
fn canonical_link(reference: Str) -> Text? {
  // Repairing a valid link can change it, and saved uses have the id of the link as it is.
  address = if url.parse(reference) is none { try url.repair(reference) } else { Text(reference) }
  parts = try url.parse(address)
  scheme = try parts.normalized_scheme()
  if scheme != "http" and scheme != "https" { return none }

  host = try parts.normalized_host()
  var link: Text = "https://{host.strip_prefix("www.") else host}"
  if parts.port is some(port) { link += ":{port}" }
  link += parts.path.strip_suffix("/") else parts.path
  if parts.query is some(query) { link += "?{query}" }
  if parts.fragment is some(fragment) and not is_comment(fragment) { link += "#{fragment}" }
  link
}

// On GitHub and GitLab, these point to one comment in a thread. Any other fragment is kept, since
// on Zulip or Matrix that's what names the conversation.
const comment_anchors: [Str] = ["issuecomment-", "discussioncomment-", "note_"]

fn is_comment(fragment: Str) -> Bool {
  comment_anchors.any(anchor => fragment.strip_prefix(anchor)?.parse_digits(10) is not none)
}
