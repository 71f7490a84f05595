// Builds the vase from two profiles. From the bottom up, it has a foot, the faces and a rim.
import ./balance { Stack, stands }
import ./dowel { Dowel }
import ./layers { Thickness, layers_of }
import ./lengths { Radius, max_radius, mm }
import ./outline { Clearance, Outline, Proportions, level_count, min_neck_width, outline_of }
import ./profile { Profile, row_count }
import ./ring { Ring }
import ./well { Tube, Well, min_wall, well_for }

pub const foot_levels = 34
pub const rim_levels = level_count - foot_levels - row_count

// The lowest part of the foot has straight sides.
const sole_levels = 16

pub type Vase {
  pub readonly proportions: Proportions,
  // The cardboard that it's to be built from.
  pub readonly thickness: Thickness,
  pub readonly dowel: Dowel,
  // This is none unless it holds a flower.
  pub readonly well: Well?,
  // There's a ring for each level, from the bottom up.
  pub readonly rings: List<Ring>,
  // How far the faces of each pair stepped back to leave a solid neck, and each hole's wall.
  pub readonly first_shift: Radius,
  pub readonly second_shift: Radius,
}
  claim @rings.size == level_count
  claim every ring in @rings { is_solid(ring) }
  claim if @well is some(well) { has_well(@rings, @proportions, @thickness, well) }
  claim has_room_for_dowel(@rings, @proportions, @dowel, @well)
  claim stands_both_ways(@rings, @proportions, @thickness, @dowel, @well)

// The well is the one for this stack, and is walled in at each level that reaches above its floor.
// The slice that the tube stands on has room for all of that wall.
spec fn has_well(
  rings: [Ring],
  proportions: Proportions,
  thickness: Thickness,
  well: Well,
) -> Bool {
  well == well_for(well.tube, proportions, thickness) and every level, ring in rings {
    if carries_wall(level, proportions, well) { wall_of(ring, well) >= 7 * mm }
  }
}

spec fn carries_wall(level: Int, proportions: Proportions, well: Well) -> Bool {
  is_above_floor(level, proportions, well) or shapes_floor(level, proportions, well)
}

// The slice that the tube stands on has the shape of the level at its middle.
spec fn shapes_floor(level: Int, proportions: Proportions, well: Well) -> Bool {
  (middle, whole) = (well.floor() - well.thickness + well.thickness / 2, proportions.height_mm * mm)
  level * whole <= middle * level_count < (level + 1) * whole
}

spec fn is_above_floor(level: Int, proportions: Proportions, well: Well) -> Bool {
  (level + 1) * proportions.height_mm * mm > well.floor() * level_count
}

// The dowel is walled in at each level that it reaches.
spec fn has_room_for_dowel(
  rings: [Ring],
  proportions: Proportions,
  dowel: Dowel,
  well: Well?,
) -> Bool {
  every level, ring in rings {
    if is_on_dowel(level, proportions, well) {
      min(ring.first, ring.second) - dowel.radius() >= 7 * mm
    }
  }
}

// The dowel ends at a well's floor, which may be partway up a level.
spec fn is_on_dowel(level: Int, proportions: Proportions, well: Well?) -> Bool {
  if well is some(it) {
    level * proportions.height_mm * mm < it.floor() * level_count
  } else {
    true
  }
}

// An ellipse comes nearest to its middle along its narrower radius.
pub spec fn wall_of(ring: Ring, well: Well) -> Int { min(ring.first, ring.second) - well.radius() }

// The smooth vase is steady, and so is its cardboard stack, whose weight may be higher.
spec fn stands_both_ways(
  rings: [Ring],
  proportions: Proportions,
  thickness: Thickness,
  dowel: Dowel,
  well: Well?,
) -> Bool {
  require rings.size == level_count

  layers = layers_of(rings, proportions, thickness)
  stands(Stack { layers: rings, thickness: proportions.level_height() })
    and stands(Stack { layers, thickness, dowel, well })
}

pub spec fn is_solid(ring: Ring) -> Bool {
  2 * ring.first >= min_neck_width and 2 * ring.second >= min_neck_width
}

pub fn Vase.new(
  first: Profile,
  second: Profile,
  proportions: Proportions,
  thickness: Thickness,
  tube: Tube? = none,
  dowel: Dowel = Dowel {},
) -> Vase {
  claim result.proportions == proportions and result.thickness == thickness
  claim result.well?.tube == tube and result.dowel == dowel

  // Any two profiles make a vase, with any tube and any dowel.
  claim never panics
  claim terminates

  // Each profile is in the vase, row for row, whatever the other one and the foot are like.
  claim every row in 0..row_count {
    ring = result.rings[foot_levels + row]
    ring.first == proportions.asked_radius(first.depths[row]) + result.first_shift
      and ring.second == proportions.asked_radius(second.depths[row]) + result.second_shift
  }

  // A pair only moves if it has to, and no further.
  claim result.first_shift == 0 or any level in foot_levels..foot_levels + row_count {
    is_tight(result.rings[level].first, level, proportions, dowel, result.well)
  }

  claim result.second_shift == 0 or any level in foot_levels..foot_levels + row_count {
    is_tight(result.rings[level].second, level, proportions, dowel, result.well)
  }

  // The rim goes straight up from the tops of the foreheads.
  claim every level in foot_levels + row_count..level_count {
    result.rings[level] == result.rings[foot_levels + row_count - 1]
  }

  // The foot is only widened if it has to be, and by the fewest whole millimeters that will do.
  claim has_least_foot(result.rings, proportions, thickness, dowel, result.well)

  // It only spreads in a direction that's too narrow, and never overhangs.
  spec throats = result.rings[foot_levels]
  spec sole = result.rings[0]
  claim sole.first == max(throats.first, sole.narrowest())
    and sole.second == max(throats.second, sole.narrowest())
  claim every level in 0..foot_levels { covers(result.rings[level], result.rings[level + 1]) }

  well = tube.map(it => well_for(it, proportions, thickness))
  round_well = well.map(it => clearance_for(it, proportions)) else Clearance {}
  round_dowel = dowel_clearance(dowel, well, proportions)
  under_well = well.map(it => floor_clearance(it, proportions)) else Clearance {}
  one = outline_of(first, proportions, round_well, round_dowel, under_well)
  other = outline_of(second, proportions, round_well, round_dowel, under_well)
  rings = on_steady_foot(body(one, other), proportions, thickness, dowel, well)
  Vase {
    proportions,
    thickness,
    dowel,
    well,
    rings,
    first_shift: one.shift,
    second_shift: other.shift,
  }
}

// Any less than this radius would leave too thin a neck or wall, or too little under a wall.
spec fn is_tight(
  radius: Int,
  level: Int,
  proportions: Proportions,
  dowel: Dowel,
  well: Well?,
) -> Bool {
  2 * radius == 20 * mm
    or (is_on_dowel(level, proportions, well) and radius == dowel.radius() + 7 * mm)
    or (well is some(it)
      and carries_wall(level, proportions, it)
      and radius == it.radius() + 7 * mm)
}

// A well's floor is always level with the faces, above the foot and below the rim.
fn clearance_for(well: Well, proportions: Proportions) -> Clearance {
  from = well.floor() / proportions.level_height() - foot_levels
  Clearance { from, radius: well.radius() + min_wall }
}

// The well's wall is glued to the slice below it, which is cut from the one row at its middle.
fn floor_clearance(well: Well, proportions: Proportions) -> Clearance {
  proved require well == well_for(well.tube, proportions, well.thickness)
  claim result.to == result.from + 1 and result.radius == well.radius() + 7 * mm
  claim every level in 0..level_count {
    (level == foot_levels + result.from) == shapes_floor(level, proportions, well)
  }

  row = (2 * well.floor() - well.thickness) / 2 / proportions.level_height() - foot_levels
  Clearance { from: row, to: row + 1, radius: well.radius() + min_wall }
}

// A dowel can be wider than the well, and needs no room above its floor.
fn dowel_clearance(dowel: Dowel, well: Well?, proportions: Proportions) -> Clearance {
  proved require if well is some(it) { it == well_for(it.tube, proportions, it.thickness) }
  claim result.from == 0 and result.radius == dowel.radius() + 7 * mm
  claim every row in 0..row_count {
    (row < result.to) == is_on_dowel(foot_levels + row, proportions, well)
  }

  to = well.map(it => it.floor().ceil_div(proportions.level_height()) - foot_levels) else row_count
  Clearance { to, radius: dowel.radius() + min_wall }
}

spec fn covers(ring: Ring, other: Ring) -> Bool {
  ring.first >= other.first and ring.second >= other.second
}

// Any narrower foot would be unsteady, down to one that isn't widened at all.
spec fn has_least_foot(
  rings: [Ring],
  proportions: Proportions,
  thickness: Thickness,
  dowel: Dowel,
  well: Well?,
) -> Bool {
  require rings.size == level_count

  throats = rings[foot_levels]
  every sole in throats.narrowest()..rings[0].narrowest() by mm / 2 {
    not stands_both_ways(
      foot(throats, sole) + rings[foot_levels..],
      proportions,
      thickness,
      dowel,
      well,
    )
  }
}

// The rings above the foot.
fn body(first: Outline, second: Outline) -> List<Ring> {
  List.filled_by(row_count + rim_levels, level => {
    row = min(level, row_count - 1)
    Ring { first: first.radii[row], second: second.radii[row] }
  })
}

// Widens the foot, a millimeter at a time, until the vase and its stack are steady.
fn on_steady_foot(
  body: [Ring],
  proportions: Proportions,
  thickness: Thickness,
  dowel: Dowel,
  well: Well?,
) -> List<Ring> {
  proved require body.size == level_count - foot_levels and every ring in body { is_solid(ring) }
  proved require if well is some(it) {
    it == well_for(it.tube, proportions, thickness) and every row, ring in body {
      if is_above_floor(foot_levels + row, proportions, it) { wall_of(ring, it) >= 7 * mm }
    }
  }

  claim result.size == level_count and result[foot_levels..] == body
  claim every ring in result { is_solid(ring) }
  claim stands_both_ways(result, proportions, thickness, dowel, well)
  claim result[..foot_levels] == foot(body[0], result[0].narrowest())
  claim every level in 0..foot_levels { covers(result[level], result[level + 1]) }
  claim has_least_foot(result, proportions, thickness, dowel, well)
  claim terminates

  var sole = body[0].narrowest()
  loop {
    decreases max_radius - sole
    invariant sole >= body[0].narrowest()
    invariant sole == max_radius or (sole - body[0].narrowest()) % (mm / 2) == 0
    invariant every tried in body[0].narrowest()..sole by mm / 2 {
      not stands_both_ways(foot(body[0], tried) + body, proportions, thickness, dowel, well)
    }

    rings = foot(body[0], sole) + body
    layers = layers_of(rings, proportions, thickness)
    smooth = Stack { layers: rings, thickness: proportions.level_height() }
    cardboard = Stack { layers, thickness, dowel, well }

    // The widest foot always does, since the lowest layer is cut from the sole.
    prove layers[0] == rings[0]
    prove layers.size > 2 and (layers.size - 1) * thickness < proportions.height()
    proof if sole == max_radius {
      balance.widest_foot_stands(smooth)
      balance.widest_foot_stands(cardboard)
    }

    if smooth.is_steady() and cardboard.is_steady() { return rings }
    sole = min(sole + mm / 2, max_radius)
  }
}

// The foot spreads out from the throats in whichever direction they're narrower than `sole`.
fn foot(throats: Ring, sole: Radius) -> List<Ring> {
  List.filled_by(foot_levels, level => {
    Ring { first: spread(throats.first, sole, level), second: spread(throats.second, sole, level) }
  })
}

fn spread(throat: Radius, sole: Radius, level: Int) -> Radius {
  claim result >= throat
  claim if level == 0 { result == max(throat, sole) }

  slope_levels = foot_levels - sole_levels
  drop = (foot_levels - level).clamp(0, slope_levels)
  throat + max(sole - throat, 0) * drop * drop / (slope_levels * slope_levels)
}

pub fn Vase.neck_width(self) -> Int {
  claim every ring in @rings { result <= 2 * ring.first and result <= 2 * ring.second }
  claim any ring in @rings { result == 2 * ring.first or result == 2 * ring.second }

  2 * (@rings.map(ring => ring.narrowest()).min() else panic("a vase has rings"))
}

pub fn Vase.width(self) -> Int {
  // The glazed picture is this wide, so any less would cut off part of a face.
  claim every ring in @rings { result >= 2 * ring.first and result >= 2 * ring.second }
  claim any ring in @rings { result == 2 * ring.first or result == 2 * ring.second }

  2 * (@rings.map(ring => ring.widest()).max() else panic("a vase has rings"))
}

// How much wider the foot is, across its narrow way, than the throats above it.
pub fn Vase.foot_widening(self) -> Int {
  2 * (Int(@rings[0].narrowest()) - @rings[foot_levels].narrowest())
}

pub fn Vase.layers(self) -> List<Ring> { layers_of(@rings, @proportions, @thickness) }

// How far both the smooth vase and its stack can lean, with any well empty or full.
pub fn Vase.tipping_degrees(self) -> Int {
  smooth = Stack { layers: @rings, thickness: @proportions.level_height() }
  layers = @layers()
  cardboard = Stack { layers, thickness: @thickness, dowel: @dowel, well: @well }
  min(smooth.tipping_degrees(), cardboard.tipping_degrees())
}

pub fn Vase.ring_at(self, height: Int) -> Ring {
  require 0 <= height < @proportions.height()

  @rings[height / @proportions.level_height()]
}

// The harm would be a face that its owner doesn't recognize. So this says, without the formula for
// a radius, that any two rows of a profile are as far in front of each other on the vase as they
// were on the face. That's to within a micron, at the scale that makes a row one level high.
pub proof fn faces_keep_their_shape(
  first: Profile,
  second: Profile,
  proportions: Proportions,
  thickness: Thickness,
  tube: Tube?,
  dowel: Dowel,
  row: Size,
  other_row: Size,
) {
  require row < row_count, other_row < row_count

  spec rings = Vase(first, second, proportions, thickness, tube, dowel).rings[foot_levels..]
  claim is_to_scale(
    rings[row].first - rings[other_row].first,
    first.depths[row] - first.depths[other_row],
    proportions,
  )
  claim is_to_scale(
    rings[row].second - rings[other_row].second,
    second.depths[row] - second.depths[other_row],
    proportions,
  )
}

// The whole vase is 1,000 of a face's units tall, which is 100,000 of a Depth's.
spec fn is_to_scale(microns: Int, depth: Int, proportions: Proportions) -> Bool {
  -100_000 < microns * 100_000 - depth * proportions.height_mm * 1000 < 100_000
}
