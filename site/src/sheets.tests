import ./ring { Ring }
import ./slices { Mark }

// Takes each slice's radii, and gives its sheet and its middle, all in millimeters.
fn places(radii: [(Int, Int)], paper: Paper) -> List<(Int, Int, Int)> {
  plain = Slice {
    number: 1,
    bottom: 0,
    top: 1,
    ring: Ring { first: 0, second: 0 },
    is_in_well: false,
    hole_radius: 0,
    mark: Mark { from: 0, to: 0 },
  }

  sized = radii.map(((first, second)) => Slice {
    ..plain,
    ring: Ring { first: first * mm, second: second * mm },
  })

  lay_out(sized, paper).map(it => (it.sheet, it.x / mm, it.y / mm))
}

test "a new row starts below the tallest slice of the last" {
  expect places([(40, 30), (40, 10), (40, 20)], :a4) == [(1, 50, 40), (1, 133, 20), (1, 50, 93)]
}

test "the largest slices get a sheet each" {
  expect places([(95, 95), (95, 95)], :a4) == [(1, 105, 105), (2, 105, 105)]
}

test "Letter is wider and shorter than A4" {
  expect places([(48, 10), (48, 10)], :letter)[1] == (1, 157, 20)
  expect places([(48, 10), (48, 10)], :a4)[1] == (1, 58, 43)
  expect places([(65, 65), (65, 65)], :letter)[1] == (2, 75, 75)
  expect places([(65, 65), (65, 65)], :a4)[1] == (1, 75, 208)
}

expect sheet_count([]) == 0
