// Writes a patch as the part of a link that follows the #.
import codec
import json
import ./patch { Patch }

pub fn to_fragment(patch: Patch) -> Text { codec.base64_url(json.encode(patch)) }

// Reading tests all of a Patch's claims, so a link can't bring in one that breaks the rules.
pub fn from_fragment(fragment: Str) -> Patch? {
  bytes = try codec.from_base64_exact(fragment, codec.base64_url_safe)
  json.try_decode<Patch>(try bytes.utf8())
}
