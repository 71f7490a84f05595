fn circle(radius: Int) -> Ring { Ring { first: radius, second: radius } }

test "a cylinder that's as tall as it's wide topples at 45 degrees" {
  expect tipping_degrees(List.filled(100, circle(5001)), 100) == 45
}

test "an oval topples across its narrow way" {
  expect tipping_degrees(List.filled(100, Ring { first: 9000, second: 1000 }), 100) == 11
  expect tipping_degrees(List.filled(100, Ring { first: 1000, second: 9000 }), 100) == 11
}

test "a top half that's twice as wide weighs four times as much" {
  rings = List.filled(50, circle(1000)) + List.filled(50, circle(2000))
  load = load_of(rings)
  expect load.moment == 2 * load.weight * (25 + 4 * 75) / 5
}

test "steady means at least 23 degrees" {
  expect F64(steady_slope_percent) / 100.0 >= F64(steady_degrees).to_radians().tan()
  expect is_steady(List.filled(100, circle(2150)), 100)
  expect not is_steady(List.filled(100, circle(2149)), 100)
}

test "a center of gravity that's partway up a level isn't rounded" {
  expect is_steady(List.filled(101, circle(4343)), 200)
  expect not is_steady(List.filled(101, circle(4342)), 200)
  expect tipping_degrees(List.filled(3, circle(1501)), 1000) == 45
}
