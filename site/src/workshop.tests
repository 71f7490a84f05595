import test_tabs { BrowserTab, open_tab, role }
import ./looking { open_page }

with test_tabs

test "Undo takes back one gesture at a time, and Redo repeats it" {
  tab = open_page()
  expect tab.is_disabled("Undo") and tab.is_disabled("Redo")
  tab.type("Name", "Ada")
  tab.type("Throat", "10")
  tab.type("Throat", "20")
  tab.click("Undo")
  expect tab.value("Throat") == "10"
  tab.press("ctrl+z")
  expect tab.value("Throat") == "0" and tab.value("Name") == "Ada"
  tab.click("Undo")
  expect tab.value("Name") == "" and tab.is_disabled("Undo")
  tab.click("Redo")
  tab.press("ctrl+shift+z")
  expect tab.value("Name") == "Ada" and tab.value("Throat") == "10"
}

test "choosing the same preset twice is one step" {
  tab = open_page()
  tab.click("Full")
  tab.click("Full")
  tab.click("Undo")
  expect tab.attribute("Roman", "aria-pressed") == "true" and tab.is_disabled("Undo")
}

test "the design outlasts a reload" {
  tab = open_page()
  tab.type("Name", "Zoë")
  tab.type("Nose tilt", "33")
  tab.reload()
  expect tab.value("Name") == "Zoë" and tab.value("Nose tilt") == "33"
}

test "the dials still work when nothing can be saved" {
  tab = open_page()
  tab.set_storage_full(true)
  tab.click("Craggy")
  expect tab.value("Chin jut") == "50"
}

test "two tabs share a design, and neither can undo the other's work" {
  (one, other) = (open_page(), open_page())
  one.type("Throat", "10")
  other.type("Nose tilt", "33")
  expect one.value("Nose tilt") == "33" and other.value("Throat") == "10"
  expect one.is_disabled("Undo")
}

// Opens a link to Ada's vase in a browser that has Bo's saved.
fn open_shared() -> BrowserTab {
  sender = open_page()
  sender.type("Name", "Ada")
  sender.click("Copy link")
  link = sender.copied() else panic("nothing was copied")
  tab = open_tab("/", browser: "friend")
  tab.type("Name", "Bo")
  tab.visit("/#{link.cut('#').1 else ""}")
  expect tab.value("Name") == "Ada" and tab.is_visible("A shared vase")
  tab
}

test "looking at a shared vase leaves your own alone" {
  tab = open_shared()
  tab.reload()
  tab.click("Back to mine")
  expect tab.value("Name") == "Bo" and not tab.is_visible("A shared vase")
}

test "changing a shared vase makes it yours, and Undo goes back to your old one" {
  tab = open_shared()
  tab.type("Throat", "10")
  expect tab.value("Name") == "Ada" and tab.value("Throat") == "10"
  expect not tab.is_visible("A shared vase")
  tab.click("Undo")
  expect tab.value("Name") == "Ada" and tab.value("Throat") == "0"
  tab.click("Undo")
  expect tab.value("Name") == "Bo"
}

test "choosing the paper for a shared vase doesn't cost you your own" {
  tab = open_shared()
  tab.click(role(:tab, "Slices"))
  tab.click("US Letter")
  tab.reload()
  tab.click("My other vases")
  tab.click("Bo and Second face · Cobalt, 180 mm")
  expect tab.value("Name") == "Bo"
}

test "a damaged link says so" {
  tab = open_page("/#eyJmaXJzdCI6")
  expect tab.is_visible("That link is damaged, so this is your own vase.")
}
