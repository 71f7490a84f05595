import ./well { Tube }

fn circle(radius: Int) -> Ring { Ring { first: radius, second: radius } }

test "a cylinder that's as tall as it's wide topples at 45 degrees" {
  expect tipping_degrees(List.filled(100, circle(5001)), 100) == 45
}

test "an oval topples across its narrow way" {
  expect tipping_degrees(List.filled(100, Ring { first: 9000, second: 1000 }), 100) == 11
  expect tipping_degrees(List.filled(100, Ring { first: 1000, second: 9000 }), 100) == 11
}

test "a top half that's twice as wide weighs four times as much" {
  rings = List.filled(50, circle(1000)) + List.filled(50, circle(2000))
  load = load_of(rings)
  expect load.moment == 2 * load.weight * (25 + 4 * 75) / 5
}

test "steady means at least 23 degrees" {
  expect F64(steady_slope_percent) / 100.0 >= F64(steady_degrees).to_radians().tan()
  expect is_steady(List.filled(100, circle(2150)), 100)
  expect not is_steady(List.filled(100, circle(2149)), 100)
}

test "a center of gravity that's partway up a level isn't rounded" {
  expect is_steady(List.filled(101, circle(4343)), 200)
  expect not is_steady(List.filled(101, circle(4342)), 200)
  expect tipping_degrees(List.filled(3, circle(1501)), 1000) == 45
}

// The stack is 100 mm tall and 40 mm wide, and its top half has a hole that's 20 mm wide. In mm³,
// but for pi, it's 40,000 at a height of 50, less 5,000 at 75. A full tube adds 72,200 at 100.
test "a well lowers the center of gravity, and a full tube that sticks out raises it" {
  tube = Tube { width_mm: 19, length_mm: 100 }
  well = Well { tube, thickness: 2000, slices_below: 25, top_slice: 50 }
  layers = List.filled(50, circle(20_000))
  (empty, full) = (mass_of(layers, well, :empty), mass_of(layers, well, :full_tube))
  cubic_mm = i128(1_000_000_000)
  expect (empty.weight, empty.moment) == (cubic_mm * 35_000, cubic_mm * 1_625_000 * 2000)
  expect (full.weight, full.moment) == (cubic_mm * 107_200, cubic_mm * 8_845_000 * 2000)
  expect tipping_degrees(layers, 2000) == 21
  expect Filling.all.map(it => tipping_degrees_with(layers, well, it)) == [23, 13]
  expect Filling.all.map(it => is_steady_with(layers, well, it)) == [true, false]
}

// The stack is 100 mm tall, and its radius is 20 mm below halfway and 10 mm above. In mm², but for
// pi, each half is 400 or 100. A 10 mm hole takes 25 from both, and hardwood puts 150 back.
test "a dowel raises a low center of gravity, and its empty holes lower it" {
  (layers, dowel) = ([circle(20_000), circle(10_000)], Dowel { width_tenths: 100 })
  loads = Core.all.map(core => threaded_load(layers, dowel, core, none))
  expect loads.map(it => (it.weight / 1_000_000, it.moment / 1_000_000))
    == [(375 + 75, 375 + 3 * 75), (525 + 225, 525 + 3 * 225)]
}

test "steady on a dowel means at least 23 degrees" {
  expect F64(weighed_slope_per_mille) / 1000.0 >= F64(steady_degrees).to_radians().tan()
  dowel = Dowel { width_tenths: 130 }
  expect is_steady_on_dowel(List.filled(100, circle(21_250)), 1000, dowel, none)
  expect not is_steady_on_dowel(List.filled(100, circle(21_249)), 1000, dowel, none)
}
