// Finds the narrowest foot that a vase stands steadily on.
import ./balance { is_steady, stands_both_ways }
import ./holes { has_room_for_holes }
import ./lengths { Radius, max_radius, mm }
import ./outline { foot_levels, level_count }
import ./plan { Plan }
import ./ring { Ring, is_solid }

// The lowest part of the foot has straight sides.
const sole_levels = 16

// Puts a foot under the other rings, and widens it a millimeter at a time until it's steady.
pub fn on_steady_foot(body: [Ring], plan: Plan) -> List<Ring> {
  proved require body.size == level_count - foot_levels and every ring in body { is_solid(ring) }
  proved require every row, ring in body { has_room_for_holes(ring, foot_levels + row, plan) }

  claim result.size == level_count and result[foot_levels..] == body
  claim every ring in result { is_solid(ring) }
  claim stands_both_ways(result, plan)
  claim result[..foot_levels] == foot(body[0], result[0].narrowest())
  claim every level in 0..foot_levels { covers(result[level], result[level + 1]) }
  claim has_least_foot(result, plan)
  claim terminates

  var sole = body[0].narrowest()
  loop {
    decreases max_radius - sole
    invariant sole >= body[0].narrowest()
    invariant sole == max_radius or (sole - body[0].narrowest()) % (mm / 2) == 0
    invariant every tried in body[0].narrowest()..sole by mm / 2 {
      not stands_both_ways(foot(body[0], tried) + body, plan)
    }

    rings = foot(body[0], sole) + body
    prove rings.size == level_count

    // The widest foot always does, since the lowest layer is cut from the sole.
    proof if sole == max_radius { balance.widest_foot_stands_both_ways(rings, plan) }

    if is_steady(rings, plan) { return rings }
    sole = min(sole + mm / 2, max_radius)
  }
}

// The foot spreads out from the throats in whichever direction they're narrower than `sole`.
fn foot(throats: Ring, sole: Radius) -> List<Ring> {
  List.filled_by(foot_levels, level => {
    Ring { first: spread(throats.first, sole, level), second: spread(throats.second, sole, level) }
  })
}

fn spread(throat: Radius, sole: Radius, level: Int) -> Radius {
  claim result >= throat
  claim if level == 0 { result == max(throat, sole) }

  slope_levels = foot_levels - sole_levels
  drop = (foot_levels - level).clamp(0, slope_levels)
  throat + max(sole - throat, 0) * drop * drop / (slope_levels * slope_levels)
}

pub spec fn covers(ring: Ring, other: Ring) -> Bool {
  ring.first >= other.first and ring.second >= other.second
}

// Any narrower foot would be unsteady, down to one that isn't widened at all.
pub spec fn has_least_foot(rings: [Ring], plan: Plan) -> Bool {
  require rings.size == level_count

  throats = rings[foot_levels]
  every sole in throats.narrowest()..rings[0].narrowest() by mm / 2 {
    not stands_both_ways(foot(throats, sole) + rings[foot_levels..], plan)
  }
}
