import test_tabs { BrowserTab, css, open_blank_tab, open_tab, wait }
import ./face { Face }
import ./presets { Preset }
import ./profile { profile_of }

with test_tabs

const canvas = css("#stage")

// Reads the canvas just inside and just outside each profile, from the throat to the nose, where a
// cobalt vase is plainly blue. `front` is the distance from the axis to the face's frame, in
// thousandths of the vase's height.
fn shows_profile(tab: BrowserTab, face: Face, front: F64 = 55.0) -> Bool {
  box = tab.bounding_box(canvas)
  unit = min(0.7 * box.height, 0.8 * box.width) / 1000.0
  profile = profile_of(face)
  for row in [10, 65, 95, 118, 146, 162, 198, 240] {
    point = profile.point(row)
    y = 0.47 * box.height + (point.down - 468.0) * unit
    edge = (front + point.back) * unit
    for direction in [-1.0, 1.0] {
      inside = tab.color_at(canvas, box.width / 2.0 + direction * (edge - 2.5), y)
      outside = tab.color_at(canvas, box.width / 2.0 + direction * (edge + 2.5), y)
      if inside.b <= inside.r or outside.b >= outside.r { return false }
    }
  }

  true
}

test "the page opens on the first pair of faces" {
  tab = open_tab("/")
  expect shows_profile(tab, Preset.roman.face())
  expect not shows_profile(tab, Preset.button.face())
}

test "the picture follows the size of the window" {
  tab = open_tab("/")
  tab.resize(500, 900)
  expect shows_profile(tab, Preset.roman.face())
}

test "the vase turns by itself to the second pair of faces, until it's paused" {
  tab = open_tab("/")
  tab.set_frame_rate(5)
  wait(6.5s)
  expect tab.texts(css(".degrees")) == ["90°"] and shows_profile(tab, Preset.button.face())
  expect tab.attribute("Turn to Second face", "aria-pressed") == "true"
  tab.click("Pause")
  wait(5s)
  expect tab.value("Angle") == "90"
  tab.click("Spin")
  wait(4.5s)
  expect tab.value("Angle") == "180" and shows_profile(tab, Preset.roman.face())
}

test "dragging turns the vase, and it settles on a mark that's near" {
  tab = open_tab("/")
  tab.set_frame_rate(5)
  tab.point_at(canvas, 100.0, 300.0)
  tab.pointer_down()
  tab.point_at(canvas, 264.0, 300.0)
  expect tab.value("Angle") == "82"
  tab.pointer_up()
  wait(1.5s)
  tab.point_at(canvas, 400.0, 300.0)
  expect tab.value("Angle") == "90"
}

test "hiding the faces leaves the space beside the vase empty" {
  tab = open_tab("/")
  expect tab.color_at(canvas, 170.0, 340.0).r > 200
  tab.click("Hide faces")
  expect tab.color_at(canvas, 170.0, 340.0).r < 100
}

test "the vase keeps still for someone who prefers less motion" {
  tab = open_blank_tab()
  tab.set_reduced_motion(true)
  tab.visit("/")
  wait(5s)
  expect tab.value("Angle") == "0"
  tab.type("Angle", "200")
  tab.click("Turn to Second face")
  expect tab.value("Angle") == "270" and shows_profile(tab, Preset.button.face())
}
