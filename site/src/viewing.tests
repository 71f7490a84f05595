import test_tabs { css, role }
import ./design { Design }
import ./samples { link_to }
import ./visiting { open_page }

with test_tabs

test "how a shared vase is looked at doesn't take it up, and isn't saved" {
  tab = open_page(link_to(Design { glaze: :honey }))
  tab.click(role(:tab, "Slices"))
  tab.click("Hide faces")
  tab.type("Stack up to slice", "23")
  tab.type("Angle", "45")
  expect tab.texts(css("#sheet-number")) == ["Sheet 6 of 13"] and tab.is_visible("A shared vase")
  expect tab.stored(:unsent, "shelf") is none and tab.stored(:local, "design") is none
  tab.reload()
  tab.click(role(:tab, "Slices"))
  expect tab.is_visible("Hide faces") and tab.value("Stack up to slice") == "60"
}
