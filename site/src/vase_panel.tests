import test_tabs { BrowserTab, css, role, wait }
import ./face { Face }
import ./looking { canvas, reports, shows_profile }
import ./presets { Preset }
import ./visiting { hold_flower, open_page }

with test_tabs

// Both faces are average, but for these dials. At 200 mm tall, a unit of a face is 0.2 mm.
fn open_twins(dials: [(Str, Str)], spacing: Str) -> BrowserTab {
  tab = open_page()
  for name in ["First face", "Second face"] {
    tab.click(role(:tab, name))
    tab.click("Even")
    for (dial, setting) in dials { tab.type(dial, setting) }
  }

  tab.click(role(:tab, "Vase"))
  tab.type("Height", "200")
  tab.type("Space between faces", spacing)
  tab
}

// An average nose comes within 38.6 units of its frame's front, and the throat is 279.8 back. The
// figures here were worked out with a separate model, which subdivides the pegs' polygon.
test "the page reports the size of a vase that needs no help" {
  tab = open_twins([], "50")
  expect tab.texts(css("#neck p")) == ["35.5 mm across at its narrowest."]
  expect tab.texts(css("#size")) == ["The vase is 200 mm tall and 132 mm wide."]
  expect tab.texts(css("#foot p")) == ["It can lean 34° without toppling."]
}

test "faces that are pushed together move apart, keep their shape, and say so" {
  tab = open_twins([], "0")
  expect tab.texts(css("#neck p")) == [
    "20 mm across at its narrowest. The first pair moved 4.6 mm apart. The second pair moved 4.6 mm apart.",
  ]
  tab.click(role(:tab, "Second face"))
  tab.type("Name", "Bo")
  tab.type("Nose length", "50")
  wait(1s)
  expect tab.has_text(
    css("#neck p"),
    "The first pair moved 4.6 mm apart. Bo’s faces moved 18.4 mm apart.",
  )
  expect shows_profile(tab, Face { nose_length: 50 }, front: 45.7)

  // The face beside the vase has moved too, as its eyelash shows. That ends 268 units back.
  box = tab.bounding_box(canvas)
  unit = 0.7 * box.height / 1000.0
  lash =
    tab.color_at(canvas, box.width / 2.0 + (45.7 + 260.0) * unit, 0.47 * box.height - 90.6 * unit)
  expect lash.r < 220
}

// 24 mm only just does for the smooth vase and for 2 mm slices. The usual 3 mm ones overshoot the
// rim.
test "a top-heavy vase is given a wider foot" {
  tab = open_twins([("Forehead", "-50"), ("Chin jut", "50"), ("Throat", "50")], "0")
  expect tab.texts(css("#foot p"))
    == ["It can lean 23° without toppling. The foot was made 25 mm wider."]
  tab.click(role(:tab, "Slices"))
  tab.type("Cardboard thickness", "2000")
  expect tab.texts(css("#foot p"))
    == ["It can lean 23° without toppling. The foot was made 24 mm wider."]
}

test "the vase takes the glaze that's chosen" {
  tab = open_page()
  tab.click(role(:tab, "Vase"))
  tab.click("Oxblood")
  color = tab.color_at(canvas, 325.0, 270.0)
  expect color.r > 2 * color.b and color.r > 2 * color.g
}

test "holding a flower starts off, and moves the first pair apart until it's switched off again" {
  tab = open_page()
  tab.click(role(:tab, "Vase"))
  before = reports(tab)
  expect not tab.is_checked(role(:switch, "Hold a flower")) and not tab.is_visible("Tube width")
  tab.click("Hold a flower")
  for (label, settings) in [
    ("Tube width", ["16", "10", "25"]),
    ("Tube length", ["100", "50", "150"]),
  ] {
    expect [
      tab.value(label),
      tab.attribute(label, "min") else "",
      tab.attribute(label, "max") else "",
    ] == settings
  }

  expect reports(tab) == [
    "31 mm across at its narrowest. The first pair moved 3.4 mm apart.",
    "It can lean 34° without toppling.",
  ]
  tab.click("Hold a flower")
  expect reports(tab) == before
}

test "the reports follow the tube's size, and so does the glazed vase" {
  set_time_limit(120s)
  tab = open_page()
  for (width, length, neck, lean) in [
    (25, 84, "27.7 mm across at its narrowest.", 31),
    (25, 87, "29.5 mm across at its narrowest. The first pair moved 1.9 mm apart.", 32),
    (25, 88, "34.1 mm across at its narrowest. The first pair moved 6.5 mm apart.", 32),
    (10, 150, "27.7 mm across at its narrowest.", 35),
    (
      25,
      150,
      "40 mm across at its narrowest. The first pair moved 12.4 mm apart. The second pair moved 1.4 mm apart.",
      34,
    ),
  ] {
    hold_flower(tab, width, length)
    expect reports(tab) == [neck, "It can lean {lean}° without toppling."]
  }

  // Each face has stepped back 6.2 mm, which is 34.3 thousandths of the height.
  tab.click("Turn to First face")
  wait(2s)
  expect shows_profile(tab, Preset.roman.face(), front: 89.3)
}

test "a full tube can call for a wider foot" {
  tab = open_page()
  tab.type("Throat", "50")
  tab.click(role(:tab, "Vase"))
  tab.type("Height", "140")
  neck = "21.5 mm across at its narrowest."
  expect reports(tab) == [neck, "It can lean 25° without toppling."]
  hold_flower(tab, 25, 50)
  expect reports(tab) == [neck, "It can lean 23° without toppling. The foot was made 5 mm wider."]
}

test "the widest vase grows by 20 mm round the widest tube" {
  dials = [("Forehead", "-50"), ("Throat", "-50"), ("Nose bridge", "50"), ("Nose length", "50")]
  tab = open_twins(dials, "0")
  tab.type("Height", "220")
  expect tab.texts(css("#size")) == ["The vase is 220 mm tall and 163.5 mm wide."]
  hold_flower(tab, 25, 150)
  expect tab.texts(css("#size")) == ["The vase is 220 mm tall and 183.5 mm wide."]
  expect reports(tab)[0].starts_with("40 mm across")
}
