// A link carries a whole design after its #, which a browser never sends to the server.
import codec
import json
import ./design { Design }

pub fn fragment_for(design: Design) -> Text { codec.base64_url(json.encode(design)) }

pub fn design_in(fragment: Str) -> Design? {
  bytes = try codec.from_base64(fragment)
  json.try_decode<Design>(try bytes.utf8())
}

test "a link gives back the design that it was made from" (design: Design) {
  expect design_in(fragment_for(design)) == design
}

expect design_in("") is none and design_in("not a design") is none
expect design_in(codec.base64_url(`{"thickness":0}`)) is none
expect design_in(codec.base64_url(`{"first":{"face":{"nose_length":51}}}`)) is none

// Links from before there were tubes say nothing of one.
expect design_in(codec.base64_url(`{"glaze":"honey"}`))?.holds_flower == false

test "a link's tube has to be in range, whether or not it's switched on" {
  (size, is_sound) = each(
    (`"width_mm":9`, false),
    (`"width_mm":10`, true),
    (`"width_mm":16.5`, false),
    (`"width_mm":25`, true),
    (`"width_mm":26`, false),
    (`"length_mm":49`, false),
    (`"length_mm":50`, true),
    (`"length_mm":150`, true),
    (`"length_mm":151`, false),
  )
  text = "\{\"holds_flower\":{each(false, true)},\"tube\":\{{size}}}"
  expect (design_in(codec.base64_url(text)) is not none) == is_sound
}

// Older links say nothing of the dowel.
expect design_in(codec.base64_url(`{"glaze":"honey"}`))?.dowel.width_tenths == 60

test "a link's dowel has to be in range, and in whole tenths of a millimeter" {
  (tenths, is_sound) =
    each(("29", false), ("30", true), ("63.5", false), ("130", true), ("131", false))
  text = "\{\"dowel\":\{\"width_tenths\":{tenths}}}"
  expect (design_in(codec.base64_url(text)) is not none) == is_sound
}
