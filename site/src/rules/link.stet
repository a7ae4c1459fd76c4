// A charter as the fragment of a link, which the browser never sends to a server.
import codec
import json
import ./charter { Charter }

const prefix = "commission="

pub fn is_link(fragment: Str) -> Bool { fragment.starts_with(prefix) }

pub fn fragment_for(sent: Charter) -> Text { prefix + codec.base64_url(json.encode(sent)) }

// This only reads it. Whether it may be played is for `Charter.approve` to say. A field that isn't
// known makes it unreadable, since without that it wouldn't be the commission that was sent.
pub fn charter_in(fragment: Str) -> Charter? {
  written = try codec.from_base64_exact(try fragment.strip_prefix(prefix), codec.base64_url_safe)
  json.decode_strict<Charter>(written) catch _ { return none }
}

pub proof fn arrives_as_it_was_sent(sent: Charter) {
  claim is_link(fragment_for(sent)) and charter_in(fragment_for(sent)) == sent
}
