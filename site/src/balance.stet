// Works out whether a solid stack of rings stands steadily on its lowest one.
import ./lengths { max_radius }
import ./ring { Ring }

// A steady vase can lean this far and still fall back on its foot. A foot that fits on a sheet of
// paper can manage that for the tallest vase, wherever its weight is.
pub const steady_degrees = 23

// That angle's tangent, rounded up.
pub const steady_slope_percent = 43

// A ring's weight is in proportion to its area.
fn weight(ring: Ring) -> Int { Int(ring.first) * ring.second }

// An ellipse's area, but for pi. The claims don't use `weight`, so a slip there can't change them.
spec fn area(ring: Ring) -> Int { ring.first * ring.second }

pub spec fn total_weight(rings: [Ring]) -> Int { rings.sum(area) }

// Each ring's weight times the height of its middle, which is counted in half levels.
pub spec fn total_moment(rings: [Ring]) -> Int {
  if rings.is_empty() { return 0 }
  top = rings.size - 1
  total_moment(rings[..top]) + area(rings[top]) * (2 * top + 1)
}

// The center of gravity is still over the foot when the stack leans across the foot's narrow way.
pub spec fn stands_steadily(rings: [Ring], level_height: Int) -> Bool {
  rings.size > 0
    and steady_slope_percent * total_moment(rings) * level_height
      <= 100 * min(rings[0].first, rings[0].second) * 2 * total_weight(rings)
}

spec fn has_widest_foot(rings: [Ring]) -> Bool {
  rings.size > 1 and rings[0] == Ring { first: max_radius, second: max_radius }
}

// The center of gravity is `moment / weight` half levels up.
data Load { weight: Int, moment: Int }

fn load_of(rings: [Ring]) -> Load {
  claim result.weight == total_weight(rings) and result.moment == total_moment(rings)
  claim 0 <= result.weight and 0 <= result.moment <= 2 * rings.size * result.weight

  // On the widest foot, it's below the top ring.
  claim if has_widest_foot(rings) { result.moment <= 2 * (rings.size - 1) * result.weight }

  var total = 0, moment = 0
  for level, ring in rings {
    invariant total == total_weight(rings[..level]) and moment == total_moment(rings[..level])
    invariant 0 <= total and 0 <= moment <= 2 * level * total
    invariant level == 0 or total >= area(rings[0])
    invariant if level > 1 and has_widest_foot(rings) { moment <= 2 * (level - 1) * total }

    total += weight(ring)
    moment += weight(ring) * (2 * level + 1)
  }

  Load { weight: total, moment }
}

// Nothing is rounded here, since that would widen a foot that only just stands.
pub fn is_steady(rings: [Ring], level_height: Size) -> Bool {
  require rings.size > 0
  claim result == stands_steadily(rings, level_height)

  // A foot that's wide enough is steady wherever the weight is.
  claim if 100 * rings[0].narrowest() >= steady_slope_percent * rings.size * level_height { result }

  // The tallest stacks rise above the tallest vase, and need this closer bound.
  claim if has_widest_foot(rings) {
    result or 100 * max_radius < steady_slope_percent * (rings.size - 1) * level_height
  }

  load = load_of(rings)
  i128(load.moment) * steady_slope_percent * level_height
    <= i128(load.weight) * 2 * 100 * rings[0].narrowest()
}

// How far the stack can lean before it topples, in whole degrees.
pub fn tipping_degrees(rings: [Ring], level_height: Size) -> Int {
  load = load_of(rings)
  center_height = F64(load.moment) / F64(load.weight) * F64(level_height) / 2.0
  F64(rings[0].narrowest()).atan2(center_height).to_degrees().floor().to_int_clamped(0, 90)
}
