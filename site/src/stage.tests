import test_tabs { BrowserTab, css, open_blank_tab, role, wait }
import ./face { Dial }
import ./looking { canvas, is_inside, shows_profile }
import ./presets { Preset }
import ./visiting { open_page }

with test_tabs

test "the page opens on the first pair of faces" {
  tab = open_page()
  expect shows_profile(tab, Preset.roman.face())
  expect not shows_profile(tab, Preset.button.face())
}

test "a profile that's wrong in any one feature isn't taken for the right one" {
  tab = open_page()
  missed = Dial.all.filter(dial => {
    var face = Preset.roman.face()
    face.set(dial, if face.setting(dial) > 0 { -50 } else { 50 })
    shows_profile(tab, face)
  })

  expect missed == []
}

test "the picture follows the size of the window" {
  tab = open_page()
  tab.resize(500, 900)
  expect shows_profile(tab, Preset.roman.face())
}

test "the vase turns by itself to the second pair of faces, until it's paused" {
  tab = open_page()
  wait(6.5s)
  expect tab.texts(css(".degrees")) == ["90°"] and shows_profile(tab, Preset.button.face())
  expect tab.attribute("Turn to Second face", "aria-pressed") == "true"
  tab.click("Pause")
  wait(5s)
  expect tab.value("Angle") == "90"
  tab.click("Spin")
  wait(4.5s)
  expect tab.value("Angle") == "180" and shows_profile(tab, Preset.roman.face())
}

test "dragging turns the vase, and it settles on a mark that's near" {
  tab = open_page()
  tab.point_at(canvas, 100.0, 300.0)
  tab.pointer_down()
  tab.point_at(canvas, 264.0, 300.0)
  expect tab.value("Angle") == "82"
  tab.pointer_up()
  wait(1.5s)
  tab.point_at(canvas, 400.0, 300.0)
  expect tab.value("Angle") == "90"
}

test "hiding the faces leaves the space beside the vase empty" {
  tab = open_page()
  expect tab.color_at(canvas, 170.0, 340.0).r > 200
  tab.click("Hide faces")
  expect tab.color_at(canvas, 170.0, 340.0).r < 100
}

test "long names leave Hide faces in the picture, on a phone" {
  tab = open_page()
  tab.resize(390, 800)
  tab.type("Name", "Anne-Marie Dupont")
  tab.click(role(:tab, "Second face"))
  tab.type("Name", "Jean-Baptiste")
  expect is_inside(tab.bounding_box("Hide faces"), tab.bounding_box(canvas))
}

test "the vase keeps still for someone who prefers less motion" {
  tab = open_still()
  wait(5s)
  expect tab.value("Angle") == "0"
  tab.type("Angle", "200")
  tab.click("Turn to Second face")
  expect tab.value("Angle") == "270" and shows_profile(tab, Preset.button.face())
}

fn open_still() -> BrowserTab {
  tab = open_blank_tab()
  tab.set_reduced_motion(true)
  tab.visit("/")
  tab.set_frame_rate(5)
  tab
}

fn drag_near_second_mark(tab: BrowserTab) {
  tab.point_at(canvas, 100.0, 300.0)
  tab.pointer_down()
  tab.point_at(canvas, 264.0, 300.0)
  tab.pointer_up()
}

test "with less motion, a vase that's let go is at its mark at once" {
  tab = open_still()
  drag_near_second_mark(tab)
  expect tab.value("Angle") == "90"
}

test "with less motion, nothing but Spin leaves the vase moving" {
  set_time_limit(120s)
  tab = open_still()
  drag_near_second_mark(tab)
  expect_stillness(tab)
  for target in [
    "Turn to First face",
    "Turn to Second face",
    "Craggy",
    role(:tab, "Second face"),
    role(:tab, "Vase"),
    role(:tab, "Slices"),
    canvas,
  ] {
    tab.type("Angle", "175")
    tab.click(target)
    expect_stillness(tab)
  }

  expect tab.value("Angle") == "180"
  tab.click("Spin")
  wait(1s)
  expect tab.value("Angle") != "180"
}

fn expect_stillness(tab: BrowserTab) {
  angle = tab.value("Angle")
  wait(1s)
  expect tab.value("Angle") == angle
}
