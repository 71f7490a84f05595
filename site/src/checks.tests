import test_tabs { css, role }
import ./design { Design, Person }
import ./face { Face }
import ./looking { reports }
import ./outline { Proportions }
import ./samples { link_to }
import ./visiting { hold_flower, open_page, open_slices, saved_drawing }

with test_tabs

test "a thick dowel moves one pair, while the slice under the well moves the other" {
  tab = open_page()
  hold_flower(tab, 16, 90)
  tab.type("Space between faces", "20")
  tab.click(role(:tab, "Slices"))
  tab.type("Dowel width", "130")
  expect reports(tab) == [
    "27 mm across at its narrowest. The first pair moved 12 mm apart. The second pair moved 3.4 mm apart.",
    "It can lean 32° without toppling.",
  ]
  tab.type("Dowel width", "60")
  expect reports(tab) == [
    "25.1 mm across at its narrowest. The first pair moved 10.1 mm apart. The second pair moved 3.4 mm apart.",
    "It can lean 32° without toppling.",
  ]
  expect saved_drawing(tab).size_of_slice(30) == (31.0, 31.0)
}

test "the slice under the well moves one pair, while the well's wall moves the other" {
  tab = open_page()
  hold_flower(tab, 25, 95)
  expect reports(tab) == [
    "39.8 mm across at its narrowest. The first pair moved 12.2 mm apart. The second pair moved 1.4 mm apart.",
    "It can lean 33° without toppling.",
  ]
  tab.click(role(:tab, "Slices"))
  expect saved_drawing(tab).size_of_slice(28).0 == 40.0
}

test "a thick dowel can call for a wider foot, and move no faces" {
  tab = open_page()
  for (side, throat) in [("First face", "-50"), ("Second face", "50")] {
    tab.click(role(:tab, side))
    tab.click("Even")
    tab.type("Forehead", "50")
    tab.type("Nose length", "-50")
    tab.type("Throat", throat)
  }

  tab.click(role(:tab, "Vase"))
  tab.type("Height", "210")
  tab.type("Space between faces", "0")
  neck = "30.6 mm across at its narrowest."
  expect reports(tab) == [neck, "It can lean 23° without toppling."]
  tab.click(role(:tab, "Slices"))
  tab.type("Dowel width", "130")
  expect reports(tab) == [neck, "It can lean 23° without toppling. The foot was made 1 mm wider."]
}

test "the slices that are saved for a top-heavy stack can lean as far as the page says" {
  person = Person { face: Face { forehead: -50, chin_jut: 50, throat: 50 } }
  proportions = Proportions { height_mm: 115, spacing: 0 }
  tab = open_slices(link_to(Design { first: person, second: person, proportions }))
  tab.type("Cardboard thickness", "6000")
  expect tab.texts(css("#foot p"))
    == ["It can lean 23° without toppling. The foot was made 10 mm wider."]
  expect saved_drawing(tab).tipping_degrees(6.0, 20, 1.0).is_near(23.61, 0.01)
}

test "a neck that's too thin for the dowel is widened, and the page says so" {
  tab = open_slices(link_to(Design { proportions: Proportions { height_mm: 150 } }))
  expect tab.texts(css("#neck p")) == ["23.1 mm across at its narrowest."]
  tab.type("Dowel width", "130")
  expect tab.texts(css("#neck p"))
    == ["27 mm across at its narrowest. The first pair moved 4 mm apart."]
}
