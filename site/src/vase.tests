import ./face { Face }
import ./profile { profile_of }

fn vase_of(first: Face, second: Face, proportions: Proportions = Proportions {}) -> Vase {
  Vase(profile_of(first), profile_of(second), proportions)
}

test "two average faces need no help to stand" {
  vase = vase_of(Face {}, Face {})
  expect (vase.first_shift, vase.second_shift, vase.foot_widening()) == (0, 0, 0)
}

test "only the pair with the long noses moves apart" {
  vase = vase_of(Face {}, Face { nose_length: 50 }, Proportions { spacing: 30 })
  expect vase.first_shift == 0 and vase.second_shift > 0
  expect vase.neck_width() == 20 * mm
}

test "a top-heavy vase gets a foot that's just wide enough" {
  top_heavy = Face { forehead: -50, brow_ridge: -50, chin_jut: 50, throat: 50 }
  vase = vase_of(top_heavy, top_heavy, Proportions { height_mm: 220, spacing: 0 })
  expect vase.foot_widening() > 0
  expect vase.tipping_degrees() == balance.steady_degrees
}

test "any two faces make a sound vase" (first: Face, second: Face, proportions: Proportions) {
  vase = vase_of(first, second, proportions)
  expect vase.neck_width() >= 20 * mm and vase.tipping_degrees() >= 23
}
