import test_tabs { open_blank_tab }
import ./visiting { open_page }

with test_tabs

test "the design outlasts a reload" {
  tab = open_page()
  tab.type("Name", "Zoë")
  tab.type("Nose tilt", "33")
  tab.reload()
  expect tab.value("Name") == "Zoë" and tab.value("Nose tilt") == "33"
}

// A test can't kill its browser.
test "the design is saved in the one area that outlasts a crash" {
  tab = open_page()
  tab.type("Name", "Ada")
  expect (tab.stored(:unsent, "shelf") else "").contains(`"name":"Ada"`)
}

test "the dials still work when nothing can be saved" {
  tab = open_page()
  tab.set_storage_full(true)
  tab.click("Craggy")
  expect tab.value("Chin jut") == "50"
}

test "a design that an earlier version saved is still there, and can be changed" {
  tab = open_blank_tab()
  tab.store(:local, "design", `{"first":{"name":"Ada","face":{"throat":7}}}`)
  tab.visit("/")
  tab.type("Nose tilt", "33")
  tab.reload()
  expect ["Name", "Throat", "Nose tilt"].map(label => tab.value(label)) == ["Ada", "7", "33"]
}
