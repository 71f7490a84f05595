import test_tabs { BrowserTab, css, open_tab }
import ./face { Face }
import ./presets { Preset }
import ./profile { profile_of }

with test_tabs

const canvas = css("#stage")

// Reads the canvas just inside and just outside each profile, from the throat to the nose, where a
// cobalt vase is plainly blue. `front` is the distance from the axis to the face's frame, in
// thousandths of the vase's height.
fn shows_profile(tab: BrowserTab, face: Face, front: F64 = 55.0) -> Bool {
  box = tab.bounding_box(canvas)
  unit = min(0.7 * box.height, 0.8 * box.width) / 1000.0
  profile = profile_of(face)
  for row in [10, 65, 95, 118, 146, 162, 198, 240] {
    point = profile.point(row)
    y = 0.47 * box.height + (point.down - 468.0) * unit
    edge = (front + point.back) * unit
    for direction in [-1.0, 1.0] {
      inside = tab.color_at(canvas, box.width / 2.0 + direction * (edge - 2.5), y)
      outside = tab.color_at(canvas, box.width / 2.0 + direction * (edge + 2.5), y)
      if inside.b <= inside.r or outside.b >= outside.r { return false }
    }
  }

  true
}

test "the page opens on the first pair of faces" {
  tab = open_tab("/")
  expect shows_profile(tab, Preset.roman.face())
  expect not shows_profile(tab, Preset.button.face())
}

test "the picture follows the size of the window" {
  tab = open_tab("/")
  tab.resize(500, 900)
  expect shows_profile(tab, Preset.roman.face())
}
