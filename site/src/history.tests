import test_tabs
import ./samples { link_to, named }
import ./visiting { open_page }

with test_tabs

test "Undo takes back one gesture at a time, and Redo repeats it" {
  tab = open_page()
  expect tab.is_disabled("Undo") and tab.is_disabled("Redo")
  tab.type("Name", "Ada")
  tab.type("Throat", "10")
  tab.type("Throat", "20")
  tab.click("Undo")
  expect tab.value("Throat") == "10"
  tab.press("ctrl+z")
  expect tab.value("Throat") == "0" and tab.value("Name") == "Ada"
  tab.click("Undo")
  expect tab.value("Name") == "" and tab.is_disabled("Undo")
  tab.click("Redo")
  tab.press("ctrl+shift+z")
  expect tab.value("Name") == "Ada" and tab.value("Throat") == "10"
}

test "choosing the same preset twice is one step for Undo" {
  tab = open_page()
  tab.click("Full")
  tab.click("Full")
  tab.click("Undo")
  expect tab.attribute("Roman", "aria-pressed") == "true" and tab.is_disabled("Undo")
}

test "two tabs share a design, and neither can undo the other's work" {
  (one, other) = (open_page(), open_page())
  one.type("Throat", "10")
  other.type("Nose tilt", "33")
  expect one.value("Nose tilt") == "33" and other.value("Throat") == "10"
  expect one.is_disabled("Undo")
}

test "Undo and Redo are off while a link's vase shows, and come back with your own" {
  tab = open_page()
  tab.type("Throat", "10")
  tab.type("Throat", "20")
  tab.click("Undo")
  tab.visit(link_to(named("Bea")))
  expect tab.is_disabled("Undo") and tab.is_disabled("Redo")
  before = tab.stored(:unsent, "shelf")
  tab.press_in("Throat", "ctrl+z")
  expect tab.value("Name") == "Bea" and tab.is_visible("A shared vase")
  expect tab.stored(:unsent, "shelf") == before
  tab.click("Back to mine")
  expect tab.value("Throat") == "10" and tab.is_enabled("Undo") and tab.is_enabled("Redo")
  tab.click("Redo")
  expect tab.value("Throat") == "20"
}
