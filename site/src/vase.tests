import ./balance { Stack }
import ./dowel { Dowel }
import ./face { Face }
import ./layers { Thickness }
import ./lengths { mm_text }
import ./measures { foot_widening, greatest_width, neck_width, tipping_degrees }
import ./presets { Preset }
import ./profile { profile_of }
import ./well { Tube }

fn vase_between(
  first: Face,
  second: Face,
  proportions: Proportions = Proportions {},
  thickness: Thickness = 3 * mm,
  tube: Tube? = none,
  dowel: Dowel = Dowel {},
) -> Vase {
  Vase(profile_of(first), profile_of(second), Plan(proportions, thickness, tube, dowel))
}

fn lean_of(layers: [Ring], thickness: Size) -> Int { Stack { layers, thickness }.tipping_degrees() }

test "two average faces need no help to stand" {
  vase = vase_between(Face {}, Face {})
  expect (vase.first_shift, vase.second_shift, foot_widening(vase)) == (0, 0, 0)
}

test "only the pair with the long noses moves apart" {
  vase = vase_between(Face {}, Face { nose_length: 50 }, Proportions { spacing: 30 })
  expect vase.first_shift == 0 and vase.second_shift > 0
  expect neck_width(vase) == 20 * mm
}

test "a top-heavy vase gets a foot that's just wide enough" {
  top_heavy = Face { forehead: -50, brow_ridge: -50, chin_jut: 50, throat: 50 }
  vase = vase_between(top_heavy, top_heavy, Proportions { height_mm: 220, spacing: 0 })
  expect foot_widening(vase) > 0
  expect tipping_degrees(vase) == balance.steady_degrees
}

test "any two faces make a sound vase" (
  first: Face,
  second: Face,
  proportions: Proportions,
  thickness: Thickness,
  tube: Tube?,
  dowel: Dowel,
) {
  vase = vase_between(first, second, proportions, thickness, tube, dowel)
  expect neck_width(vase) >= 20 * mm and tipping_degrees(vase) >= 23
}

// Twenty slices of 6 mm stand 5 mm above the rim. On the smooth vase's foot, they topple at 21.7°.
// These figures were checked with a separate model.
test "a stack that's taller than its vase gets a wider foot" {
  top_heavy = Face { forehead: -50, chin_jut: 50, throat: 50 }
  proportions = Proportions { height_mm: 115, spacing: 0 }
  thin = vase_between(top_heavy, top_heavy, proportions, 1 * mm)
  expect lean_of(layers_of(thin.rings, proportions, 6 * mm), 6 * mm) == 21
  thick = vase_between(top_heavy, top_heavy, proportions, 6 * mm)
  expect (foot_widening(thin), foot_widening(thick)) == (5 * mm, 10 * mm)
  expect thick.rings[foot_levels..] == thin.rings[foot_levels..]

  // The angle that's reported is the stack's, since that's the first to fall.
  expect lean_of(thick.rings, proportions.level_height()) == 25
  expect tipping_degrees(thick) == 23
}

fn first_design_with(width_mm: Int, length_mm: Int, height_mm: Int) -> Vase {
  (first, second) = (Preset.roman.face(), Preset.button.face())
  vase_between(first, second, Proportions { height_mm }, tube: Tube { width_mm, length_mm })
}

fn moves_for(width_mm: Int, length_mm: Int, height_mm: Int) -> (Text, Text) {
  vase = first_design_with(width_mm, length_mm, height_mm)
  (mm_text(2 * vase.first_shift), mm_text(2 * vase.second_shift))
}

// From 84 to 88 mm long, the tube stands on slices 32 to 30, which are just above the noses. With
// no move, those are 42.67, 38.19 and 33.57 mm across the first pair's way.
test moves_for {
  16, 100, 180 => ("3.4 mm", "0 mm")
  25, 84, 180  => ("0 mm", "0 mm")
  25, 87, 180  => ("1.9 mm", "0 mm")
  25, 88, 180  => ("6.5 mm", "0 mm")
  25, 150, 180 => ("12.4 mm", "1.4 mm")
  10, 150, 180 => ("0 mm", "0 mm")
  16, 100, 100 => ("15.7 mm", "9.6 mm")
}

test "the deepest face there could be still fits on paper round the widest well" {
  deepest = Profile {
    depths: List.filled_by(row_count, row => if row == 300 { 0 } else { profile.max_depth }),
  }

  tube = Tube { width_mm: 25, length_mm: 150 }
  vase = Vase(deepest, deepest, Plan(Proportions { height_mm: 220, spacing: 0 }, 6 * mm, tube))
  expect (neck_width(vase), greatest_width(vase)) == (40 * mm, 185_200)
}

fn lean_for(width_mm: Int, length_mm: Int, height_mm: Int) -> Int {
  tipping_degrees(first_design_with(width_mm, length_mm, height_mm))
}

test lean_for {
  16, 100, 180 => 34
  25, 84, 180  => 31
  25, 87, 180  => 32
  25, 88, 180  => 32
  25, 150, 180 => 34
  10, 150, 180 => 35
  16, 100, 100 => 32
}

test "a short, wide tube of water gets a wider foot" {
  (first, second) = (Face { ..Preset.roman.face(), throat: 50 }, Preset.button.face())
  proportions = Proportions { height_mm: 140 }
  dry = vase_between(first, second, proportions)
  wet = vase_between(first, second, proportions, tube: Tube { width_mm: 25, length_mm: 50 })
  expect (tipping_degrees(dry), foot_widening(dry)) == (25, 0)
  expect (tipping_degrees(wet), foot_widening(wet)) == (23, 5 * mm)
  expect wet.rings[foot_levels..] == dry.rings[foot_levels..]
}

// These faces would pinch the neck, so it's as narrow as it may be.
fn neck_on(width_tenths: Int, tube: Tube?) -> Int {
  nosy = Face { nose_length: 50 }
  proportions = Proportions { height_mm: 100, spacing: 0 }
  neck_width(vase_between(nosy, nosy, proportions, tube: tube, dowel: Dowel { width_tenths }))
}

test neck_on {
  30, none  => 20_000
  60, none  => 20_000
  61, none  => 20_100
  130, none => 27_000
}

// The noses are above the long tube's floor, and below the short one's.
test "a dowel that's wider than the well only moves the faces for what's below the floor" {
  expect neck_on(130, Tube { width_mm: 10, length_mm: 50 }) == 27 * mm
  expect neck_on(130, Tube { width_mm: 10, length_mm: 100 }) == 25 * mm
}
