import test_tabs { BrowserTab, role }
import ./looking { reports }
import ./reading { length }
import ./visiting { hold_flower, open_page, saved_drawing }

with test_tabs

// How far across a slice is in the SVG file, along the first face's way and the second's.
fn size_of_slice(tab: BrowserTab, number: Int) -> (F64, F64) {
  tab.click(role(:tab, "Slices"))
  edge = saved_drawing(tab).pieces()[number - 1].edge
  (2.0 * length(edge, "rx"), 2.0 * length(edge, "ry"))
}

test "a thick dowel moves one pair, while the slice under the well moves the other" {
  tab = open_page()
  hold_flower(tab, 16, 90)
  tab.type("Space between faces", "20")
  tab.click(role(:tab, "Slices"))
  tab.type("Dowel width", "130")
  expect reports(tab) == [
    "27 mm across at its narrowest. The first pair moved 12 mm apart. The second pair moved 3.4 mm apart.",
    "It can lean 32° without toppling.",
  ]
  tab.type("Dowel width", "60")
  expect reports(tab) == [
    "25.1 mm across at its narrowest. The first pair moved 10.1 mm apart. The second pair moved 3.4 mm apart.",
    "It can lean 32° without toppling.",
  ]
  expect size_of_slice(tab, 30) == (31.0, 31.0)
}

test "the slice under the well moves one pair, while the well's wall moves the other" {
  tab = open_page()
  hold_flower(tab, 25, 95)
  expect reports(tab) == [
    "39.8 mm across at its narrowest. The first pair moved 12.2 mm apart. The second pair moved 1.4 mm apart.",
    "It can lean 33° without toppling.",
  ]
  expect size_of_slice(tab, 28).0 == 40.0
}

test "a thick dowel can call for a wider foot, and move no faces" {
  tab = open_page()
  for (side, throat) in [("First face", "-50"), ("Second face", "50")] {
    tab.click(role(:tab, side))
    tab.click("Even")
    tab.type("Forehead", "50")
    tab.type("Nose length", "-50")
    tab.type("Throat", throat)
  }

  tab.click(role(:tab, "Vase"))
  tab.type("Height", "210")
  tab.type("Space between faces", "0")
  neck = "30.6 mm across at its narrowest."
  expect reports(tab) == [neck, "It can lean 23° without toppling."]
  tab.click(role(:tab, "Slices"))
  tab.type("Dowel width", "130")
  expect reports(tab) == [neck, "It can lean 23° without toppling. The foot was made 1 mm wider."]
}
