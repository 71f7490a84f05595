// The room that the faces have to leave round the dowel and the well.
import ./lengths { mm }
import ./outline { Clearance, Proportions, foot_levels, level_count }
import ./plan { Plan }
import ./profile { row_count }
import ./ring { Ring }
import ./well { Well, well_for }

// The cardboard all round any hole is at least this thick.
pub const min_wall = 7 * mm

pub fn clearances_for(plan: Plan) -> List<Clearance> {
  well = plan.well else return [round_dowel(plan)]
  [round_dowel(plan), round_well(well, plan.proportions), under_well(well, plan.proportions)]
}

// A dowel can be wider than the well, and needs no room above its floor.
fn round_dowel(plan: Plan) -> Clearance {
  claim result.from == 0 and result.radius == plan.dowel.radius() + 7 * mm
  claim every row in 0..row_count { (row < result.to) == is_on_dowel(foot_levels + row, plan) }

  to = plan.well.map(it => it.floor().ceil_div(plan.proportions.level_height()) - foot_levels)
    else row_count
  Clearance { to, radius: plan.dowel.radius() + min_wall }
}

// A well's floor is always level with the faces, above the foot and below the rim.
fn round_well(well: Well, proportions: Proportions) -> Clearance {
  from = well.floor() / proportions.level_height() - foot_levels
  Clearance { from, radius: well.radius() + min_wall }
}

// The well's wall is glued to the slice below it, which is cut from the one row at its middle.
fn under_well(well: Well, proportions: Proportions) -> Clearance {
  proved require well == well_for(well.tube, proportions, well.thickness)
  claim result.to == result.from + 1 and result.radius == well.radius() + 7 * mm
  claim every level in 0..level_count {
    (level == foot_levels + result.from) == shapes_floor(level, proportions, well)
  }

  row = (2 * well.floor() - well.thickness) / 2 / proportions.level_height() - foot_levels
  Clearance { from: row, to: row + 1, radius: well.radius() + min_wall }
}

// The rest of this file is for the proofs, and has its own figures.

// There's 7 mm of cardboard all round the hole.
pub spec fn has_wall(ring: Ring, hole_radius: Int) -> Bool {
  ring.first - hole_radius >= 7 * mm and ring.second - hole_radius >= 7 * mm
}

// The ring at this level has a wall round each hole that it must make room for.
pub spec fn has_room_for_holes(ring: Ring, level: Int, plan: Plan) -> Bool {
  (if is_on_dowel(level, plan) { has_wall(ring, plan.dowel.radius()) })
    and if plan.well is some(well) and carries_well(level, plan.proportions, well) {
      has_wall(ring, well.radius())
    }
}

// Any less than this radius would leave too thin a wall, or too little under a wall.
pub spec fn is_tight_round_hole(radius: Int, level: Int, plan: Plan) -> Bool {
  (is_on_dowel(level, plan) and radius == plan.dowel.radius() + 7 * mm)
    or (plan.well is some(well)
      and carries_well(level, plan.proportions, well)
      and radius == well.radius() + 7 * mm)
}

// The dowel ends at a well's floor, which may be partway up a level.
spec fn is_on_dowel(level: Int, plan: Plan) -> Bool {
  if plan.well is some(well) {
    level * plan.proportions.height_mm * mm < well.floor() * level_count
  } else {
    true
  }
}

// A well is walled in at each level that reaches above its floor. The slice that the tube stands on
// has room for all of that wall.
spec fn carries_well(level: Int, proportions: Proportions, well: Well) -> Bool {
  is_above_floor(level, proportions, well) or shapes_floor(level, proportions, well)
}

spec fn is_above_floor(level: Int, proportions: Proportions, well: Well) -> Bool {
  (level + 1) * proportions.height_mm * mm > well.floor() * level_count
}

// The slice that the tube stands on has the shape of the level at its middle.
spec fn shapes_floor(level: Int, proportions: Proportions, well: Well) -> Bool {
  (middle, whole) = (well.floor() - well.thickness + well.thickness / 2, proportions.height_mm * mm)
  level * whole <= middle * level_count < (level + 1) * whole
}
