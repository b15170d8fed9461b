// Showing a conversation's reference, which may be a link or any other text.
import icons { Icon }

// A link without its "https://", or else the whole reference.
pub fn short_name(reference: Str) -> Str { after_scheme(reference) else reference }

fn after_scheme(reference: Str) -> Str? {
  reference.strip_prefix("https://") else reference.strip_prefix("http://")
}

// This draws nothing unless the reference is a web address.
pub view OutsideLink(reference: Str) {
  if after_scheme(reference) is not none and safe_href(reference) is some(address) {
    <a class="button small" href={address} target="_blank" rel="noreferrer">
      <Icon name={icons.external_link}/>
      "Open the conversation"
    </a>
  }
}
