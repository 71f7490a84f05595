// Builds the vase from two profiles. From the bottom up, it has a foot, the faces and a rim.
import ./balance { stands_both_ways }
import ./foot { covers, has_least_foot, on_steady_foot }
import ./holes { clearances_for, has_room_for_holes, is_tight_round_hole }
import ./layers { layers_of }
import ./lengths { Radius, mm }
import ./outline { Outline, Proportions, foot_levels, level_count, outline_of }
import ./plan { Plan }
import ./profile { Profile, row_count }
import ./ring { Ring, is_solid }

const rim_levels = level_count - foot_levels - row_count

pub type Vase {
  pub readonly plan: Plan,
  // There's a ring for each level, from the bottom up.
  pub readonly rings: List<Ring>,
  // How far the faces of each pair stepped back to leave a solid neck, each hole's wall, and a
  // slice under the well that's wide enough to carry its wall.
  pub readonly first_shift: Radius,
  pub readonly second_shift: Radius,
}
  claim @rings.size == level_count
  claim every ring in @rings { is_solid(ring) }
  claim every level, ring in @rings { has_room_for_holes(ring, level, @plan) }
  claim stands_both_ways(@rings, @plan)

pub fn Vase.new(first: Profile, second: Profile, plan: Plan) -> Vase {
  claim result.plan == plan

  // Any two profiles make a vase, with any tube and any dowel.
  claim never panics
  claim terminates

  // Each profile is in the vase, row for row, whatever the other one and the foot are like.
  claim every row in 0..row_count {
    ring = result.rings[foot_levels + row]
    ring.first == plan.proportions.asked_radius(first.depths[row]) + result.first_shift
      and ring.second == plan.proportions.asked_radius(second.depths[row]) + result.second_shift
  }

  // A pair only moves if it has to, and no further.
  claim result.first_shift == 0 or any level in foot_levels..foot_levels + row_count {
    is_tight(result.rings[level].first, level, plan)
  }

  claim result.second_shift == 0 or any level in foot_levels..foot_levels + row_count {
    is_tight(result.rings[level].second, level, plan)
  }

  // The rim goes straight up from the tops of the foreheads.
  claim every level in foot_levels + row_count..level_count {
    result.rings[level] == result.rings[foot_levels + row_count - 1]
  }

  // The foot is only widened if it has to be, and by the fewest whole millimeters that will do.
  claim has_least_foot(result.rings, plan)

  // It only spreads in a direction that's too narrow, and never overhangs.
  spec throats = result.rings[foot_levels]
  spec sole = result.rings[0]
  claim sole.first == max(throats.first, sole.narrowest())
    and sole.second == max(throats.second, sole.narrowest())
  claim every level in 0..foot_levels { covers(result.rings[level], result.rings[level + 1]) }

  clearances = clearances_for(plan)
  one = outline_of(first, plan.proportions, clearances)
  other = outline_of(second, plan.proportions, clearances)
  rings = on_steady_foot(body(one, other), plan)
  Vase { plan, rings, first_shift: one.shift, second_shift: other.shift }
}

// Any less than this radius would leave too thin a neck or wall, or too little under a wall.
spec fn is_tight(radius: Int, level: Int, plan: Plan) -> Bool {
  2 * radius == 20 * mm or is_tight_round_hole(radius, level, plan)
}

// The rings above the foot.
fn body(first: Outline, second: Outline) -> List<Ring> {
  List.filled_by(row_count + rim_levels, level => {
    row = min(level, row_count - 1)
    Ring { first: first.radii[row], second: second.radii[row] }
  })
}

pub fn Vase.layers(self) -> List<Ring> { layers_of(@rings, @plan.proportions, @plan.thickness) }

// The harm would be a face that its owner doesn't recognize. So this says, without the formula for
// a radius, that any two rows of a profile are as far in front of each other on the vase as they
// were on the face. That's to within a micron, at the scale that makes a row one level high.
pub proof fn faces_keep_their_shape(
  first: Profile,
  second: Profile,
  plan: Plan,
  row: Size,
  other_row: Size,
) {
  require row < row_count, other_row < row_count

  spec rings = Vase(first, second, plan).rings[foot_levels..]
  claim is_to_scale(
    rings[row].first - rings[other_row].first,
    first.depths[row] - first.depths[other_row],
    plan.proportions,
  )
  claim is_to_scale(
    rings[row].second - rings[other_row].second,
    second.depths[row] - second.depths[other_row],
    plan.proportions,
  )
}

// The whole vase is 1,000 of a face's units tall, which is 100,000 of a Depth's.
spec fn is_to_scale(microns: Int, depth: Int, proportions: Proportions) -> Bool {
  -100_000 < microns * 100_000 - depth * proportions.height_mm * 1000 < 100_000
}
