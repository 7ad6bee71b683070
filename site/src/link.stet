// A design as the part of a link that follows the #, which a browser sends to no server.
import codec
import json
import ./rules/design { Design }

const prefix = "egg="

pub fn fragment_for(design: Design) -> Text { "{prefix}{codec.base64_url(json.encode(design))}" }

pub fn is_egg_link(fragment: Str) -> Bool { fragment.starts_with(prefix) }

// Gives none for a link that's damaged, or whose egg breaks a limit.
pub fn design_in(fragment: Str) -> Design? {
  bytes = try codec.from_base64(try fragment.strip_prefix(prefix))
  json.try_decode<Design>(try bytes.utf8())
}
