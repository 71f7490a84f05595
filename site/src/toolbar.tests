import test_tabs { BrowserTab, role }
import ./design { Design, Person }
import ./links
import ./looking { open_page }
import ./presets { Preset }

with test_tabs

const title = "Ada and Bo · Cobalt, 180 mm"

// Ada adjusts each of four links from Bo.
fn open_after_four_rounds() -> BrowserTab {
  tab = open_page()
  for preset in [Preset.even, Preset.full, Preset.craggy, Preset.button] {
    design = Design {
      first: Person { name: "Ada", face: Preset.roman.face() },
      second: Person { name: "Bo", face: preset.face() },
    }

    tab.visit("/#{links.fragment_for(design)}")
    tab.type("Nose tilt", "33")
  }

  tab
}

test "kept vases with the same title are numbered" {
  tab = open_after_four_rounds()
  tab.click("My other vases")
  expect tab.texts(role(:menuitem)) == [title, "{title} (2)", "{title} (3)"]
}
