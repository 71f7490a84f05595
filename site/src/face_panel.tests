import test_tabs { role, wait }
import ./face { Dial, Face }
import ./looking { shows_profile }
import ./presets { Preset }
import ./visiting { open_page }

with test_tabs

test "a dial reshapes its own face, and turns the vase to show it" {
  tab = open_page()
  tab.click(role(:tab, "Second face"))
  tab.click("Even")
  tab.type("Angle", "20")
  tab.type("Chin jut", "45")
  wait(1s)
  expect shows_profile(tab, Face { chin_jut: 45 }) and not shows_profile(tab, Face {})
  tab.click(role(:tab, "First face"))
  wait(1s)
  expect tab.value("Chin jut") == "25" and shows_profile(tab, Preset.roman.face())
}

test "a preset sets every dial, and is marked until one is moved" {
  tab = open_page()
  tab.click("Craggy")
  for dial in Dial.all {
    expect tab.value(dial.label) == "{Preset.craggy.face().setting(dial)}"
  }

  expect tab.attribute("Craggy", "aria-pressed") == "true"
  tab.type("Throat", "9")
  expect tab.attribute("Craggy", "aria-pressed") == "false"
}

test "a name labels its tab and its mark, unless it's blank" {
  tab = open_page()
  tab.type("Name", "Ada")
  expect tab.texts(role(:tab))[..2] == ["Ada", "Second face"] and tab.is_visible("Turn to Ada")
  tab.type("Name", "  ")
  expect tab.texts(role(:tab))[0] == "First face"
}

test "the space of a Japanese or Chinese keyboard is a blank name too" {
  tab = open_page()
  tab.type("Name", "\u{3000}")
  expect tab.texts(role(:tab))[0] == "First face"
}
