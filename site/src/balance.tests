import ./well { Tube }

fn circle(radius: Int) -> Ring { Ring { first: radius, second: radius } }

fn lean_of(layers: [Ring], thickness: Size) -> Int { Stack { layers, thickness }.tipping_degrees() }

fn is_steady_cylinder(count: Size, radius: Int, thickness: Size) -> Bool {
  layers = List.filled(count, circle(radius))
  Stack { layers, thickness }.is_steady()
}

test "a cylinder that's as tall as it's wide topples at 45 degrees" {
  expect lean_of(List.filled(100, circle(5001)), 100) == 45
}

test "an oval topples across its narrow way" {
  expect lean_of(List.filled(100, Ring { first: 9000, second: 1000 }), 100) == 11
  expect lean_of(List.filled(100, Ring { first: 1000, second: 9000 }), 100) == 11
}

test "a top half that's twice as wide weighs four times as much" {
  layers = List.filled(50, circle(1000)) + List.filled(50, circle(2000))
  mass = Stack { layers, thickness: 1 }.mass_of_layers(:cardboard)
  expect mass.moment == 2 * mass.weight * (25 + 4 * 75) / 5
}

test "steady means at least 23 degrees, on any core" {
  expect F64(each(Core.all).slope_per_mille) / 1000.0 >= F64(steady_degrees).to_radians().tan()
}

test "a solid stack has to meet a slope of 43%" {
  expect is_steady_cylinder(100, 2150, 100) and not is_steady_cylinder(100, 2149, 100)
}

test "a center of gravity that's partway up a level isn't rounded" {
  expect is_steady_cylinder(101, 4343, 200) and not is_steady_cylinder(101, 4342, 200)
  expect lean_of(List.filled(3, circle(1501)), 1000) == 45
}

// The stack is 100 mm tall and 40 mm wide, and its top half has a hole that's 20 mm wide. In mm³,
// but for pi, it's 40,000 at a height of 50, less 5,000 at 75. A full tube adds 72,200 at 100.
test "a well lowers the center of gravity, and a full tube that sticks out raises it" {
  tube = Tube { width_mm: 19, length_mm: 100 }
  well = Well { tube, thickness: 2000, slices_below: 25, top_slice: 50 }
  layers = List.filled(50, circle(20_000))
  stack = Stack { layers, thickness: 2000, well }
  cardboard = stack.mass_of_layers(:cardboard)
  (empty, full) = (stack.with_tube(cardboard, :empty), stack.with_tube(cardboard, :full_tube))
  cubic_mm = i128(1_000_000_000)
  expect (empty.weight, empty.moment) == (cubic_mm * 35_000, cubic_mm * 1_625_000 * 2000)
  expect (full.weight, full.moment) == (cubic_mm * 107_200, cubic_mm * 8_845_000 * 2000)
  expect lean_of(layers, 2000) == 21
  expect stack.tipping_degrees() == 13 and not stack.is_steady()

  // The same hole with no tube in it.
  expect stack.lean_with(empty) == 23 and stack.is_within_slope(empty, :cardboard)
}

// The stack is 100 mm tall, and its radius is 20 mm below halfway and 10 mm above. In mm², but for
// pi, each half is 400 or 100. A 10 mm hole takes 25 from both, and hardwood puts 150 back.
test "a dowel raises a low center of gravity, and its empty holes lower it" {
  layers = [circle(20_000), circle(10_000)]
  stack = Stack { layers, thickness: 1, dowel: Dowel { width_tenths: 100 } }
  masses = [Core.empty, :hardwood].map(core => stack.mass_of_layers(core))
  expect masses.map(it => (Int(it.weight) / 1_000_000, Int(it.moment) / 1_000_000))
    == [(375 + 75, 375 + 3 * 75), (525 + 225, 525 + 3 * 225)]
}

test "with a thick dowel or its empty holes, a stack has to meet a slope of 42.5%" {
  (radius, is_steady) = each((21_250, true), (21_249, false))
  layers = List.filled(100, circle(radius))
  stack = Stack { layers, thickness: 1000, dowel: Dowel { width_tenths: 130 } }
  expect stack.is_steady_on(each(Core.empty, Core.hardwood)) == is_steady
}
