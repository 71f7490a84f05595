import test_tabs
import ./looking { open_page }

with test_tabs

test "Undo takes back one gesture at a time, and Redo repeats it" {
  tab = open_page()
  expect tab.is_disabled("Undo") and tab.is_disabled("Redo")
  tab.type("Name", "Ada")
  tab.type("Throat", "10")
  tab.type("Throat", "20")
  tab.click("Undo")
  expect tab.value("Throat") == "10"
  tab.press("ctrl+z")
  expect tab.value("Throat") == "0" and tab.value("Name") == "Ada"
  tab.click("Undo")
  expect tab.value("Name") == "" and tab.is_disabled("Undo")
  tab.click("Redo")
  tab.press("ctrl+shift+z")
  expect tab.value("Name") == "Ada" and tab.value("Throat") == "10"
}

test "choosing the same preset twice is one step" {
  tab = open_page()
  tab.click("Full")
  tab.click("Full")
  tab.click("Undo")
  expect tab.attribute("Roman", "aria-pressed") == "true" and tab.is_disabled("Undo")
}
