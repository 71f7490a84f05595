import ./face { Face }
import ./profile { profile_of }

fn vase_of(
  first: Face,
  second: Face,
  proportions: Proportions = Proportions {},
  thickness: Thickness = 3 * mm,
) -> Vase {
  Vase(profile_of(first), profile_of(second), proportions, thickness)
}

test "two average faces need no help to stand" {
  vase = vase_of(Face {}, Face {})
  expect (vase.first_shift, vase.second_shift, vase.foot_widening()) == (0, 0, 0)
}

test "only the pair with the long noses moves apart" {
  vase = vase_of(Face {}, Face { nose_length: 50 }, Proportions { spacing: 30 })
  expect vase.first_shift == 0 and vase.second_shift > 0
  expect vase.neck_width() == 20 * mm
}

test "a top-heavy vase gets a foot that's just wide enough" {
  top_heavy = Face { forehead: -50, brow_ridge: -50, chin_jut: 50, throat: 50 }
  vase = vase_of(top_heavy, top_heavy, Proportions { height_mm: 220, spacing: 0 })
  expect vase.foot_widening() > 0
  expect vase.tipping_degrees() == balance.steady_degrees
}

test "any two faces make a sound vase" (
  first: Face,
  second: Face,
  proportions: Proportions,
  thickness: Thickness,
) {
  vase = vase_of(first, second, proportions, thickness)
  expect vase.neck_width() >= 20 * mm and vase.tipping_degrees() >= 23
}

// Twenty slices of 6 mm stand 5 mm above the rim. On the smooth vase's foot, they topple at 21.7°.
// These figures were checked with a separate model.
test "a stack that's taller than its vase gets a wider foot" {
  top_heavy = Face { forehead: -50, chin_jut: 50, throat: 50 }
  proportions = Proportions { height_mm: 115, spacing: 0 }
  thin = vase_of(top_heavy, top_heavy, proportions, 1 * mm)
  expect balance.tipping_degrees(layers_of(thin.rings, proportions, 6 * mm), 6 * mm) == 21
  thick = vase_of(top_heavy, top_heavy, proportions, 6 * mm)
  expect (thin.foot_widening(), thick.foot_widening()) == (5 * mm, 10 * mm)
  expect thick.rings[foot_levels..] == thin.rings[foot_levels..]

  // The angle that's reported is the stack's, since that's the first to fall.
  expect balance.tipping_degrees(thick.rings, proportions.level_height()) == 25
  expect thick.tipping_degrees() == 23
}

// No dials give this shape, which has nearly all its weight in the top slice of the tallest stack.
test "a plate on a stalk can be made to stand" {
  plate = List.filled_by(level_count - foot_levels, level => {
    radius = if level < 464 { 10 * mm } else { max_radius }
    Ring { first: radius, second: radius }
  })

  proportions = Proportions { height_mm: 220 }
  layers = layers_of(on_steady_foot(plate, proportions, 5945), proportions, 5945)
  expect layers.size == 38 and balance.tipping_degrees(layers, 5945) == 23
}
