import ./balance { Stack }
import ./layers { layers_of }
import ./outline { Proportions }

// No dials give this shape, which has nearly all its weight in the top slice of the tallest stack.
test "a plate on a stalk can be made to stand" {
  plate = List.filled_by(level_count - foot_levels, level => {
    radius = if level < 464 { 10 * mm } else { max_radius }
    Ring { first: radius, second: radius }
  })

  proportions = Proportions { height_mm: 220 }
  layers = layers_of(on_steady_foot(plate, Plan(proportions, 5945)), proportions, 5945)
  expect layers.size == 38 and Stack { layers, thickness: 5945 }.tipping_degrees() == 23
}
