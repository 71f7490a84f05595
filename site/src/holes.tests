import test_tabs { css }
import ./design { Design, Person }
import ./face { Face }
import ./outline { Proportions }
import ./presets { Preset }
import ./reading { length }
import ./samples { link_to }
import ./visiting { open_slices, saved_drawing }
import ./well { Tube }

with test_tabs

// In both of these, the tube stands on slice 11.
test "a well that starts just above two steep noses has a slice to be glued to" {
  face = Face {
    brow_height: -50,
    nose_root: -50,
    nose_bridge: 50,
    nose_length: 50,
    nose_height: 50,
    nose_tilt: 50,
  }

  tab = open_slices(link_to(Design {
    first: Person { face },
    second: Person { face },
    proportions: Proportions { height_mm: 113 },
    thickness: 5800,
    holds_flower: true,
    tube: Tube { width_mm: 25, length_mm: 52 },
  }))

  drawing = saved_drawing(tab)
  expect drawing.size_of_slice(11) == (40.0, 40.0)
  expect drawing.pieces().map(it => length(it.hole, "r"))
    == List.filled(11, 3.0) + List.filled(9, 13.0)
  expect tab.texts(css("#neck p")) == [
    "35.7 mm across at its narrowest. The first pair moved 22.4 mm apart. The second pair moved 22.4 mm apart.",
  ]
  expect tab.texts(css("#foot p")) == ["It can lean 36° without toppling."]
}

test "each pair moves by itself for the slice that the tube stands on" {
  tab = open_slices(link_to(Design {
    first: Person { face: Preset.craggy.face() },
    second: Person { face: Preset.even.face() },
    proportions: Proportions { height_mm: 119, spacing: 0 },
    thickness: 6000,
    holds_flower: true,
    tube: Tube { width_mm: 25, length_mm: 54 },
  }))

  expect saved_drawing(tab).size_of_slice(11) == (40.0, 40.0)
  expect tab.has_text(
    css("#neck p"),
    " The first pair moved 26.2 mm apart. The second pair moved 20.6 mm apart.",
  )
  expect tab.has_text(css("#foot p"), "It can lean 31° without toppling.")
}
