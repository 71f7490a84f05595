// Builds the vase from two profiles. From the bottom up, it has a foot, the faces and a rim.
import ./balance { is_steady, stands_both_ways }
import ./holes { clearances_for, has_room_for_holes, is_tight_round_hole }
import ./layers { layers_of }
import ./lengths { Radius, max_radius, mm }
import ./outline { Outline, Proportions, foot_levels, level_count, min_neck_width, outline_of }
import ./plan { Plan }
import ./profile { Profile, row_count }
import ./ring { Ring }

const rim_levels = level_count - foot_levels - row_count

// The lowest part of the foot has straight sides.
const sole_levels = 16

pub type Vase {
  pub readonly plan: Plan,
  // There's a ring for each level, from the bottom up.
  pub readonly rings: List<Ring>,
  // How far the faces of each pair stepped back to leave a solid neck, each hole's wall, and a
  // slice under the well that's wide enough to carry its wall.
  pub readonly first_shift: Radius,
  pub readonly second_shift: Radius,
}
  claim @rings.size == level_count
  claim every ring in @rings { is_solid(ring) }
  claim every level, ring in @rings { has_room_for_holes(ring, level, @plan) }
  claim stands_both_ways(@rings, @plan)

pub spec fn is_solid(ring: Ring) -> Bool {
  2 * ring.first >= min_neck_width and 2 * ring.second >= min_neck_width
}

pub fn Vase.new(first: Profile, second: Profile, plan: Plan) -> Vase {
  claim result.plan == plan

  // Any two profiles make a vase, with any tube and any dowel.
  claim never panics
  claim terminates

  // Each profile is in the vase, row for row, whatever the other one and the foot are like.
  claim every row in 0..row_count {
    ring = result.rings[foot_levels + row]
    ring.first == plan.proportions.asked_radius(first.depths[row]) + result.first_shift
      and ring.second == plan.proportions.asked_radius(second.depths[row]) + result.second_shift
  }

  // A pair only moves if it has to, and no further.
  claim result.first_shift == 0 or any level in foot_levels..foot_levels + row_count {
    is_tight(result.rings[level].first, level, plan)
  }

  claim result.second_shift == 0 or any level in foot_levels..foot_levels + row_count {
    is_tight(result.rings[level].second, level, plan)
  }

  // The rim goes straight up from the tops of the foreheads.
  claim every level in foot_levels + row_count..level_count {
    result.rings[level] == result.rings[foot_levels + row_count - 1]
  }

  // The foot is only widened if it has to be, and by the fewest whole millimeters that will do.
  claim has_least_foot(result.rings, plan)

  // It only spreads in a direction that's too narrow, and never overhangs.
  spec throats = result.rings[foot_levels]
  spec sole = result.rings[0]
  claim sole.first == max(throats.first, sole.narrowest())
    and sole.second == max(throats.second, sole.narrowest())
  claim every level in 0..foot_levels { covers(result.rings[level], result.rings[level + 1]) }

  clearances = clearances_for(plan)
  one = outline_of(first, plan.proportions, clearances)
  other = outline_of(second, plan.proportions, clearances)
  rings = on_steady_foot(body(one, other), plan)
  Vase { plan, rings, first_shift: one.shift, second_shift: other.shift }
}

// Any less than this radius would leave too thin a neck or wall, or too little under a wall.
spec fn is_tight(radius: Int, level: Int, plan: Plan) -> Bool {
  2 * radius == 20 * mm or is_tight_round_hole(radius, level, plan)
}

spec fn covers(ring: Ring, other: Ring) -> Bool {
  ring.first >= other.first and ring.second >= other.second
}

// Any narrower foot would be unsteady, down to one that isn't widened at all.
spec fn has_least_foot(rings: [Ring], plan: Plan) -> Bool {
  require rings.size == level_count

  throats = rings[foot_levels]
  every sole in throats.narrowest()..rings[0].narrowest() by mm / 2 {
    not stands_both_ways(foot(throats, sole) + rings[foot_levels..], plan)
  }
}

// The rings above the foot.
fn body(first: Outline, second: Outline) -> List<Ring> {
  List.filled_by(row_count + rim_levels, level => {
    row = min(level, row_count - 1)
    Ring { first: first.radii[row], second: second.radii[row] }
  })
}

// Widens the foot, a millimeter at a time, until the vase and its stack are steady.
fn on_steady_foot(body: [Ring], plan: Plan) -> List<Ring> {
  proved require body.size == level_count - foot_levels and every ring in body { is_solid(ring) }
  proved require every row, ring in body { has_room_for_holes(ring, foot_levels + row, plan) }

  claim result.size == level_count and result[foot_levels..] == body
  claim every ring in result { is_solid(ring) }
  claim stands_both_ways(result, plan)
  claim result[..foot_levels] == foot(body[0], result[0].narrowest())
  claim every level in 0..foot_levels { covers(result[level], result[level + 1]) }
  claim has_least_foot(result, plan)
  claim terminates

  var sole = body[0].narrowest()
  loop {
    decreases max_radius - sole
    invariant sole >= body[0].narrowest()
    invariant sole == max_radius or (sole - body[0].narrowest()) % (mm / 2) == 0
    invariant every tried in body[0].narrowest()..sole by mm / 2 {
      not stands_both_ways(foot(body[0], tried) + body, plan)
    }

    rings = foot(body[0], sole) + body
    proof if sole == max_radius { balance.widest_foot_stands_both_ways(rings, plan) }
    if is_steady(rings, plan) { return rings }
    sole = min(sole + mm / 2, max_radius)
  }
}

// The foot spreads out from the throats in whichever direction they're narrower than `sole`.
fn foot(throats: Ring, sole: Radius) -> List<Ring> {
  List.filled_by(foot_levels, level => {
    Ring { first: spread(throats.first, sole, level), second: spread(throats.second, sole, level) }
  })
}

fn spread(throat: Radius, sole: Radius, level: Int) -> Radius {
  claim result >= throat
  claim if level == 0 { result == max(throat, sole) }

  slope_levels = foot_levels - sole_levels
  drop = (foot_levels - level).clamp(0, slope_levels)
  throat + max(sole - throat, 0) * drop * drop / (slope_levels * slope_levels)
}

pub fn Vase.neck_width(self) -> Int {
  claim every ring in @rings { result <= 2 * ring.first and result <= 2 * ring.second }
  claim any ring in @rings { result == 2 * ring.first or result == 2 * ring.second }

  2 * (@rings.map(ring => ring.narrowest()).min() else panic("a vase has rings"))
}

pub fn Vase.width(self) -> Int {
  // The glazed picture is this wide, so any less would cut off part of a face.
  claim every ring in @rings { result >= 2 * ring.first and result >= 2 * ring.second }
  claim any ring in @rings { result == 2 * ring.first or result == 2 * ring.second }

  2 * (@rings.map(ring => ring.widest()).max() else panic("a vase has rings"))
}

// How much wider the foot is, across its narrow way, than the throats above it.
pub fn Vase.foot_widening(self) -> Int {
  2 * (Int(@rings[0].narrowest()) - @rings[foot_levels].narrowest())
}

pub fn Vase.layers(self) -> List<Ring> { layers_of(@rings, @plan.proportions, @plan.thickness) }

// How far both the smooth vase and its stack can lean, with any well empty or full.
pub fn Vase.tipping_degrees(self) -> Int { balance.tipping_degrees(@rings, @plan) }

pub fn Vase.ring_at(self, height: Int) -> Ring {
  require 0 <= height < @plan.proportions.height()

  @rings[height / @plan.proportions.level_height()]
}

// The harm would be a face that its owner doesn't recognize. So this says, without the formula for
// a radius, that any two rows of a profile are as far in front of each other on the vase as they
// were on the face. That's to within a micron, at the scale that makes a row one level high.
pub proof fn faces_keep_their_shape(
  first: Profile,
  second: Profile,
  plan: Plan,
  row: Size,
  other_row: Size,
) {
  require row < row_count, other_row < row_count

  spec rings = Vase(first, second, plan).rings[foot_levels..]
  claim is_to_scale(
    rings[row].first - rings[other_row].first,
    first.depths[row] - first.depths[other_row],
    plan.proportions,
  )
  claim is_to_scale(
    rings[row].second - rings[other_row].second,
    second.depths[row] - second.depths[other_row],
    plan.proportions,
  )
}

// The whole vase is 1,000 of a face's units tall, which is 100,000 of a Depth's.
spec fn is_to_scale(microns: Int, depth: Int, proportions: Proportions) -> Bool {
  -100_000 < microns * 100_000 - depth * proportions.height_mm * 1000 < 100_000
}
