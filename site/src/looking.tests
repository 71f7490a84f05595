// Helpers for tests that look at the page.
import test_tabs { BoundingBox, BrowserTab, css, role }
import ./face { Face }
import ./profile { profile_of }

pub const canvas = css("#stage")

// Reads the canvas just inside and just outside each profile, from the throat to the top of the
// forehead. A cobalt vase is blue, and a face is pale. `front` is the distance from the axis
// to the face's frame, in thousandths of the vase's height.
pub fn shows_profile(tab: BrowserTab, face: Face, front: F64 = 55.0) -> Bool {
  box = tab.bounding_box(canvas)
  unit = min(0.7 * box.height, 0.8 * box.width) / 1000.0
  profile = profile_of(face)
  for row in [10, 42, 65, 95, 118, 146, 162, 198, 240, 260, 275, 300, 325, 355, 385, 415, 435] {
    point = profile.point(row)
    y = 0.47 * box.height + (point.down - 468.0) * unit
    edge = (front + point.back) * unit
    for direction in [-1.0, 1.0] {
      inside = tab.color_at(canvas, box.width / 2.0 + direction * (edge - 2.5), y)
      outside = tab.color_at(canvas, box.width / 2.0 + direction * (edge + 2.5), y)
      if inside.b <= inside.r or outside.b >= outside.r or outside.r < 180 { return false }
    }
  }

  true
}

// What the page says of the neck, and of the foot.
pub fn reports(tab: BrowserTab) -> List<Text> { tab.texts(css(".checks p")) }

// The tube's width and length, or none if the switch is off.
pub fn tube_shown(tab: BrowserTab) -> (Text, Text)? {
  tab.click(role(:tab, "Vase"))
  if not tab.is_checked("Hold a flower") { return none }
  (tab.value("Tube width"), tab.value("Tube length"))
}

// What the dowel's slider reads. Its knob, and what it tells a screen reader, have to agree.
pub fn dowel_shown(tab: BrowserTab) -> Text {
  if not tab.is_visible("Dowel width") { tab.click(role(:tab, "Slices")) }
  reading = tab.texts(css(".sliders .reading"))[1]
  tenths = tab.value("Dowel width").to_float() else panic("that isn't a number")
  expect reading == "{tenths / 10.0} mm"
    and tab.attribute("Dowel width", "aria-valuetext") == reading
  reading
}

// The lines of "My other vases", if it's there.
pub fn menu(tab: BrowserTab) -> List<Text> {
  if not tab.is_visible("My other vases") { return [] }
  tab.click("My other vases")
  lines = tab.texts(css(".kept .open"))
  tab.press("escape")
  lines
}

pub fn is_inside(inner: BoundingBox, outer: BoundingBox) -> Bool {
  outer.x <= inner.x
    and outer.y <= inner.y
    and inner.x + inner.width <= outer.x + outer.width
    and inner.y + inner.height <= outer.y + outer.height
}

pub fn are_apart(boxes: [BoundingBox]) -> Bool {
  boxes.all(box => boxes.count(other => box.overlaps(other)) == 1)
}

pub const lost_notice: Text = "Your saved vases couldn’t be read, so this is a new one."
pub const short_notice: Text = "Your saved vases couldn’t be read."
pub const some_lost_notice: Text = "Some of your saved vases couldn’t be read."

// Which of the notices about damaged storage are showing.
pub fn notices(tab: BrowserTab) -> List<Text> {
  [lost_notice, short_notice, some_lost_notice].filter(notice => tab.is_visible(notice))
}
