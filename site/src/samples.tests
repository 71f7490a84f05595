// The designs, links, saved shelves and photo that tests start from.
import codec
import json
import ./design { Design, Person }
import ./links
import ./presets { Preset }

// The first design, but for its first name.
pub fn named(name: Str) -> Design { Design { first: Person { name, face: Preset.roman.face() } } }

// The line that `named(name)` has in "My other vases".
pub fn title_for(name: Str) -> Text { "{name} and Second face · Cobalt, 180 mm" }

pub fn titles_for(names: [Str]) -> List<Text> { names.map(name => title_for(name)) }

// What a design becomes when "Craggy" is pressed on its first face.
pub fn craggy(take changed: Design) -> Design {
  changed.first.face = Preset.craggy.face()
  changed
}

pub fn link_to(design: Design) -> Text { "/#{links.fragment_for(design)}" }

// A link that this page wouldn't write, since it's damaged or is from an earlier version.
pub fn link_with(text: Str) -> Text { "/#{codec.base64_url(text)}" }

// A shelf as it's saved, from the text of each vase.
pub fn shelf_with(open: Str, kept: [Text]) -> Text {
  "\{\"current\":{open},\"others\":[{kept.join(",")}]}"
}

pub fn shelf_text(open: Design, kept: [Design]) -> Text {
  shelf_with(json.encode(open), kept.map(it => json.encode(it)))
}

// This PNG is two pixels square. It gets redder to the right and greener downward, so a pixel's
// color says where it is.
pub fn blend() -> List<u8> {
  text = "iVBORw0KGgoAAAANSUhEUgAAAAIAAAACCAIAAAD91JpzAAAAE0lEQVR42mNg"
    + "YGD4zwAm/v9nAAAT+gP9AIvz3gAAAABJRU5ErkJggg=="
  codec.from_base64(text) else panic("it's base64")
}

// The text of a design from before there were tubes.
pub const tubeless_design = `{"first":{"name":"Ada","face":{"throat":7}},"second":{"name":"","face":{}},"proportions":{"height_mm":150,"spacing":55},"glaze":"honey","thickness":3000,"paper":"a4"}`
