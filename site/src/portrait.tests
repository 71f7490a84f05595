import test_tabs { BrowserTab, css }
import ./visiting { open_page }

with test_tabs

const portrait = css("#portrait")

// Opens the page on an average face. Gives the pixel of its chin's dot, and the pixels in a unit.
fn open_even() -> (BrowserTab, F64, F64, F64) {
  tab = open_page()
  tab.click("Even")
  unit = tab.bounding_box(portrait).width / 600.0
  (tab, 211.0 * unit, 855.0 * unit, unit)
}

test "dragging the chin turns its two dials, as one step of Undo" {
  (tab, x, y, unit) = open_even()
  expect tab.color_at(portrait, x - 14.0 * unit, y - 24.0 * unit).a == 0
  tab.point_at(portrait, x + 5.0, y)
  tab.pointer_down()
  tab.point_at(portrait, x + 5.0 - 14.0 * unit, y)
  expect tab.value("Chin jut") == "20" and tab.value("Chin height") == "0"
  tab.point_at(portrait, x - 200.0, y + 40.0)
  tab.pointer_up()
  expect tab.value("Chin jut") == "50" and tab.value("Chin height") == "-50"
  expect tab.color_at(portrait, x - 14.0 * unit, y - 24.0 * unit).a == 255
  tab.click("Undo")
  expect tab.attribute("Even", "aria-pressed") == "true"
}

test "a drag that starts away from the dots changes nothing" {
  (tab, x, y, _) = open_even()
  tab.point_at(portrait, x + 120.0, y - 100.0)
  tab.pointer_down()
  tab.point_at(portrait, x, y)
  tab.point_at(portrait, x - 10.0, y)
  tab.pointer_up()
  expect tab.attribute("Even", "aria-pressed") == "true"
}

test "a second finger can't move a held dot, and an interrupted touch lets go of it" {
  (tab, x, y, _) = open_even()
  tab.finger_down(portrait, x, y)
  tab.finger_down(portrait, 200.0, 100.0, finger: 2)
  tab.finger_move(portrait, 20.0, 100.0, finger: 2)
  tab.cancel_touch()
  tab.point_at(portrait, 10.0, 10.0)
  expect tab.attribute("Even", "aria-pressed") == "true"
  tab.finger_down(portrait, x, y)
  tab.finger_move(portrait, x - 60.0, y)
  tab.finger_up()
  expect tab.value("Chin jut") == "50"
}
