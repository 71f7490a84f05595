// Stands a face opposite its mirror image. The space between them is one outline of the vase.
import json { Json }
import ./lengths { Radius, mm }
import ./profile { Depth, Profile, depths_per_unit, row_count, row_height }

// A solid neck has room for a 6 mm dowel, with 7 mm of cardboard all round it. A thicker dowel
// needs a clearance too.
pub const min_neck_width = 20 * mm

// The widest well needs this much room, with its wall.
const max_clearance = 20 * mm

// The vase is measured at this many levels. The lowest are its foot, and then each row of a profile
// takes one.
pub const level_count = 500
pub const foot_levels = 34

pub const min_height_mm = 100
pub const max_height_mm = 220
pub const max_spacing = 100

pub type HeightMm = Int where min_height_mm <= it <= max_height_mm

// How far the front of a face's frame is from the axis, in thousandths of the vase's height.
pub type Spacing = Int where 0 <= it <= max_spacing

pub data Proportions is Json { height_mm: HeightMm = 180, spacing: Spacing = 55 }

pub fn Proportions.height(self) -> Int { @height_mm * mm }

pub fn Proportions.level_height(self) -> Int { @height_mm * (mm / level_count) }

// How far from the axis a point of a face is, if the face stands where it was asked to.
pub fn Proportions.asked_radius(self, depth: Depth) -> Int {
  claim 0 <= result <= lengths.max_radius
  claim 0 <= result - @spacing * @height_mm <= lengths.max_radius - max_clearance

  @spacing * @height_mm + depth * @level_height() / (row_height * depths_per_unit)
}

// `radii` has an entry for each row of the profile. `shift` is how far each of the two faces had to
// step back.
pub data Outline { radii: List<Radius>, shift: Radius } where radii.size == row_count

// The room that a face has to leave beside the axis, from one row up to, but not including,
// another.
pub data Clearance { from: Size = 0, to: Size = row_count, radius: Size }
  where from < to <= row_count and radius <= max_clearance

pub fn outline_of(profile: Profile, proportions: Proportions, clearances: [Clearance]) -> Outline {
  // The neck is solid, and each clearance is left.
  claim every radius in result.radii { 2 * radius >= min_neck_width }
  claim every it in clearances {
    every row in it.from..it.to { result.radii[row] >= it.radius }
  }

  // Every row moves by the same distance, so the face isn't reshaped.
  claim every row, depth in profile.depths {
    result.radii[row] == proportions.asked_radius(depth) + result.shift
  }

  // The faces only move if they have to, and no further.
  claim result.shift == 0
    or (any radius in result.radii { 2 * radius == min_neck_width })
    or (any it in clearances {
      any row in it.from..it.to { result.radii[row] == it.radius }
    })

  asked = profile.depths.map(depth => proportions.asked_radius(depth))
  var shift = max(shortfall(asked, Clearance { radius: min_neck_width / 2 }), 0)
  for clearance in clearances { shift = max(shift, shortfall(asked, clearance)) }
  Outline { radii: asked.map(radius => Radius(radius + shift)), shift }
}

fn shortfall(radii: [Int], clearance: Clearance) -> Int {
  narrowest = radii[clearance.from..clearance.to].min() else panic("a clearance has rows")
  clearance.radius - narrowest
}
