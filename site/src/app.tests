import test_tabs { css, role }
import ./design { Design }
import ./links
import ./looking { open_page }

with test_tabs

test "every step fits a phone, even with a long name" {
  tab = open_page()
  tab.resize(360, 700)
  tab.type("Name", "W".repeat(24))
  for step in ["Second face", "Vase", "Slices"] {
    tab.click(role(:tab, step))
    expect not tab.overflows_horizontally(css("html"))
  }
}

test "the list of other vases fits a phone, even with a long name" {
  tab = open_page()
  tab.resize(360, 700)
  tab.type("Name", "W".repeat(24))
  tab.visit("/#{links.fragment_for(Design {})}")
  tab.click("Craggy")
  tab.click("My other vases")
  item = tab.bounding_box(role(:menuitem))
  expect 0.0 <= item.x and item.x + item.width <= 360.0
  expect not tab.overflows_horizontally(css("html"))
}

test "on a phone, the silhouette stays in view down to the last dial" {
  tab = open_page()
  tab.resize(390, 600)
  tab.scroll_by("Throat", 0.0, 2000.0)
  expect 0.0 <= tab.bounding_box(css("#portrait")).y < 100.0
}

test "a session of random steps breaks nothing" {
  set_time_limit(180s)
  open_page().run_random_steps(40)
}
