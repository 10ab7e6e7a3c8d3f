// A night as the part of an address that follows the #, which no server sees. Its JSON is in
// base64, so that no chat or mail program takes a character of it for the end of the link.
import codec
import json
import ./design { Design }

const prefix = "night="

pub fn fragment_for(design: Design) -> Text {
  claim night_in(result) == design

  "{prefix}{codec.base64_url(json.encode(design))}"
}

pub fn night_in(fragment: Str) -> Design? {
  bytes = try codec.from_base64_exact(try fragment.strip_prefix(prefix), codec.base64_url_safe)
  json.try_decode<Design>(try bytes.utf8())
}
