// A link carries a whole design after its #, which a browser never sends to the server.
import codec
import json
import ./design { Design }

pub fn fragment_for(design: Design) -> Text { codec.base64_url(json.encode(design)) }

pub fn design_in(fragment: Str) -> Design? {
  bytes = try codec.from_base64(fragment)
  json.try_decode<Design>(try bytes.utf8())
}

test "a link gives back the design that it was made from" (design: Design) {
  expect design_in(fragment_for(design)) == design
}

expect design_in("") is none and design_in("not a design") is none
expect design_in(codec.base64_url(`{"thickness":0}`)) is none
expect design_in(codec.base64_url(`{"first":{"face":{"nose_length":51}}}`)) is none
