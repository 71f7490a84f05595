// Works out whether a stack of rings stands steadily on its lowest one, solid or with a well, and
// on a thick dowel.
import ./dowel { Dowel }
import ./layers { Thickness }
import ./lengths { Radius, max_radius }
import ./outline { max_height_mm }
import ./ring { Ring }
import ./well { Well }

// A steady vase can lean this far and still fall back on its foot. A foot that fits on a sheet of
// paper can manage that for the tallest vase, wherever its weight is.
pub const steady_degrees = 23

// That angle's tangent, rounded up.
pub const steady_slope_percent = 43

// A ring's weight is in proportion to its area.
fn weight(ring: Ring) -> Int { Int(ring.first) * ring.second }

// An ellipse's area, but for pi. The claims don't use `weight`, so a slip there can't change them.
spec fn area(ring: Ring) -> Int { ring.first * ring.second }

pub spec fn total_weight(rings: [Ring]) -> Int { rings.sum(area) }

// Each ring's weight times the height of its middle, which is counted in half levels.
pub spec fn total_moment(rings: [Ring]) -> Int {
  if rings.is_empty() { return 0 }
  top = rings.size - 1
  total_moment(rings[..top]) + area(rings[top]) * (2 * top + 1)
}

// The center of gravity is still over the foot when the stack leans across the foot's narrow way.
pub spec fn stands_steadily(rings: [Ring], level_height: Int) -> Bool {
  rings.size > 0
    and steady_slope_percent * total_moment(rings) * level_height
      <= 100 * min(rings[0].first, rings[0].second) * 2 * total_weight(rings)
}

spec fn has_widest_foot(rings: [Ring]) -> Bool {
  rings.size > 1 and rings[0] == Ring { first: max_radius, second: max_radius }
}

// The center of gravity is `moment / weight` half levels up.
data Load { weight: Int, moment: Int }

fn load_of(rings: [Ring]) -> Load {
  claim result.weight == total_weight(rings) and result.moment == total_moment(rings)
  claim 0 <= result.weight and 0 <= result.moment <= 2 * rings.size * result.weight

  // On the widest foot, it's below the top ring.
  claim if has_widest_foot(rings) { result.moment <= 2 * (rings.size - 1) * result.weight }

  var total = 0, moment = 0
  for level, ring in rings {
    invariant total == total_weight(rings[..level]) and moment == total_moment(rings[..level])
    invariant 0 <= total and 0 <= moment <= 2 * level * total
    invariant level == 0 or total >= area(rings[0])
    invariant if level > 1 and has_widest_foot(rings) { moment <= 2 * (level - 1) * total }

    total += weight(ring)
    moment += weight(ring) * (2 * level + 1)
  }

  Load { weight: total, moment }
}

// Nothing is rounded here, since that would widen a foot that only just stands.
pub fn is_steady(rings: [Ring], level_height: Size) -> Bool {
  require rings.size > 0
  claim result == stands_steadily(rings, level_height)

  // A foot that's wide enough is steady wherever the weight is.
  claim if 100 * rings[0].narrowest() >= steady_slope_percent * rings.size * level_height { result }

  // The tallest stacks rise above the tallest vase, and need this closer bound.
  claim if has_widest_foot(rings) {
    result or 100 * max_radius < steady_slope_percent * (rings.size - 1) * level_height
  }

  load = load_of(rings)
  i128(load.moment) * steady_slope_percent * level_height
    <= i128(load.weight) * 2 * 100 * rings[0].narrowest()
}

// How far the stack can lean before it topples, in whole degrees.
pub fn tipping_degrees(rings: [Ring], level_height: Size) -> Int {
  load = load_of(rings)
  lean_of(rings[0], F64(load.moment) / F64(load.weight) * F64(level_height) / 2.0)
}

fn lean_of(foot: Ring, center_height: F64) -> Int {
  F64(foot.narrowest()).atan2(center_height).to_degrees().floor().to_int_clamped(0, 90)
}

// What a well has in it, and how many times as dense as the cardboard that is.
pub table Filling | density: u8 {
  empty           | 0
  full_tube       | 8
}

// What's left of a layer's area. The dowel's hole counts as filled.
spec fn area_left(ring: Ring, layer: Int, well: Well) -> Int {
  area(ring) - (if layer < well.slices_below { 0 } else { well.radius() * well.radius() })
}

spec fn hollow_weight(layers: [Ring], well: Well) -> Int {
  if layers.is_empty() { return 0 }
  top = layers.size - 1
  hollow_weight(layers[..top], well) + area_left(layers[top], top, well)
}

spec fn hollow_moment(layers: [Ring], well: Well) -> Int {
  if layers.is_empty() { return 0 }
  top = layers.size - 1
  hollow_moment(layers[..top], well) + area_left(layers[top], top, well) * (2 * top + 1)
}

// As `stands_steadily`, with the well cut out, and a tube of this density standing on its floor.
pub spec fn stands_with_tube(layers: [Ring], well: Well, density: Int) -> Bool {
  (radius, length) = (well.tube.width_mm * 500, well.tube.length_mm * 1000)
  tube = density * radius * radius * length
  weight_in_all = hollow_weight(layers, well) * well.thickness + tube
  moment = hollow_moment(layers, well) * well.thickness * well.thickness
    + tube * (2 * well.floor() + length)
  layers.size > 0
    and steady_slope_percent * moment
      <= 100 * min(layers[0].first, layers[0].second) * 2 * weight_in_all
}

// A tube isn't a whole number of levels long, so here the center of gravity is `moment / weight`
// half microns up.
data Mass { weight: i128, moment: i128 }

fn cylinder(radius: Radius, bottom: Int, length: Int, density: u8) -> Mass {
  weighs = i128(radius) * radius * length * density
  Mass { weight: weighs, moment: weighs * (2 * bottom + length) }
}

fn mass_of(layers: [Ring], well: Well, filling: Filling) -> Mass {
  solid = load_of(layers)
  hole = cylinder(well.radius(), well.floor(), well.depth(), 1)
  tube = cylinder(well.tube.radius(), well.floor(), well.tube.length(), filling.density)
  Mass {
    weight: i128(solid.weight) * well.thickness - hole.weight + tube.weight,
    moment: i128(solid.moment) * well.thickness * well.thickness - hole.moment + tube.moment,
  }
}

pub fn is_steady_with(layers: [Ring], well: Well, filling: Filling) -> Bool {
  require layers.size == well.top_slice
  claim result == stands_with_tube(layers, well, filling.density)

  proof well_is_a_cylinder(layers, well)
  mass = mass_of(layers, well, filling)
  mass.moment * steady_slope_percent <= mass.weight * 2 * 100 * layers[0].narrowest()
}

pub fn tipping_degrees_with(layers: [Ring], well: Well, filling: Filling) -> Int {
  require layers.size == well.top_slice

  mass = mass_of(layers, well, filling)
  lean_of(layers[0], F64(mass.moment) / F64(mass.weight) / 2.0)
}

// Taking the hole out of each layer is the same as taking one cylinder out of the stack.
proof fn well_is_a_cylinder(layers: [Ring], well: Well) {
  spec (hole, below) = (well.radius() * well.radius(), min(well.slices_below, layers.size))
  claim hollow_weight(layers, well) == total_weight(layers) - hole * (layers.size - below)
  claim hollow_moment(layers, well)
    == total_moment(layers) - hole * (layers.size * layers.size - below * below)

  if layers.size > 0 { well_is_a_cylinder(layers[..layers.size - 1], well) }
}

spec fn surrounds(layers: [Ring], well: Well) -> Bool {
  every layer in well.slices_below..layers.size {
    layers[layer].first >= well.radius() and layers[layer].second >= well.radius()
  }
}

// As in a solid stack on the widest foot, the center of gravity is below the top layer.
proof fn hollow_center_is_low(layers: [Ring], well: Well) {
  require layers.size > 0 and layers[0] == Ring { first: max_radius, second: max_radius }
  require surrounds(layers, well)
  claim hollow_weight(layers, well) >= max_radius * max_radius
  claim if layers.size > 1 {
    hollow_moment(layers, well) <= 2 * (layers.size - 1) * hollow_weight(layers, well)
  }

  if layers.size > 1 { hollow_center_is_low(layers[..layers.size - 1], well) }
}

// The widest foot does wherever the cardboard's weight and the tube's are both under 220 mm up.
pub proof fn widest_foot_holds_any_tube(layers: [Ring], well: Well, density: Size) {
  require has_widest_foot(layers) and surrounds(layers, well)
  require (layers.size - 1) * well.thickness <= 220_000
  require 2 * well.floor() + well.tube.length() <= 2 * 220_000
  claim stands_with_tube(layers, well, density)

  hollow_center_is_low(layers, well)
  spec cardboard = hollow_weight(layers, well) * well.thickness
  prove hollow_moment(layers, well) * well.thickness <= 2 * (layers.size - 1) * cardboard
}

// The 43% has a little to spare, which covers a dowel of up to 6 mm. A thicker one is weighed, and
// then the stack only has to meet the tangent itself, rounded up to this.
const weighed_slope_per_mille = 425

// What the dowel's holes have in them. Hardwood is about six times as dense as the cardboard.
table Core | density: u8 {
  empty    | 0
  hardwood | 6
}

// What a layer weighs once its hole is cut. Below any well, a dowel of this density fills that.
spec fn threaded_area(ring: Ring, layer: Int, dowel: Dowel, density: Int, well: Well?) -> Int {
  if well is some(it) and layer >= it.slices_below { return area(ring) - it.radius() * it.radius() }
  area(ring) + (density - 1) * dowel.radius() * dowel.radius()
}

spec fn threaded_weight(layers: [Ring], dowel: Dowel, density: Int, well: Well?) -> Int {
  if layers.is_empty() { return 0 }
  top = layers.size - 1
  threaded_weight(layers[..top], dowel, density, well)
    + threaded_area(layers[top], top, dowel, density, well)
}

spec fn threaded_moment(layers: [Ring], dowel: Dowel, density: Int, well: Well?) -> Int {
  if layers.is_empty() { return 0 }
  top = layers.size - 1
  threaded_moment(layers[..top], dowel, density, well)
    + threaded_area(layers[top], top, dowel, density, well) * (2 * top + 1)
}

// As `stands_with_tube`, with the dowel weighed too. There's no tube unless there's a well.
spec fn stands_threaded(
  layers: [Ring],
  thickness: Thickness,
  dowel: Dowel,
  density: Int,
  well: Well?,
  tube_density: Int,
) -> Bool {
  (tube, tube_moment) = if well is some(it) {
    (radius, length) = (it.tube.width_mm * 500, it.tube.length_mm * 1000)
    weighs = tube_density * radius * radius * length
    (weighs, weighs * (2 * it.floor() + length))
  } else {
    (0, 0)
  }

  weight_in_all = threaded_weight(layers, dowel, density, well) * thickness + tube
  moment = threaded_moment(layers, dowel, density, well) * thickness * thickness + tube_moment
  layers.size > 0
    and 425 * moment <= 1000 * min(layers[0].first, layers[0].second) * 2 * weight_in_all
}

// The stack stands with no dowel and with a hardwood one, whether a well is empty or has its tube.
pub spec fn stands_on_dowel(
  layers: [Ring],
  thickness: Thickness,
  dowel: Dowel,
  well: Well?,
) -> Bool {
  stands_threaded(layers, thickness, dowel, 0, well, 0)
    and stands_threaded(layers, thickness, dowel, 0, well, 8)
    and stands_threaded(layers, thickness, dowel, 6, well, 0)
    and stands_threaded(layers, thickness, dowel, 6, well, 8)
}

// No layer weighs more than this, even with its dowel.
const max_layer_weight = 2 * max_radius * max_radius

fn threaded_load(layers: [Ring], dowel: Dowel, core: Core, well: Well?) -> Load {
  require layers.size <= max_height_mm
  claim result.weight == threaded_weight(layers, dowel, core.density, well)
  claim result.moment == threaded_moment(layers, dowel, core.density, well)

  var total = 0, moment = 0
  for layer, ring in layers {
    invariant moment.abs() <= layer * 2 * max_height_mm * max_layer_weight

    (hole, density) = if well is some(it) and layer >= it.slices_below {
      (it.radius(), 0)
    } else {
      (dowel.radius(), Int(core.density))
    }

    weighs = weight(ring) + (density - 1) * hole * hole
    total += weighs
    moment += weighs * (2 * layer + 1)
  }

  Load { weight: total, moment }
}

fn is_steady_threaded(
  layers: [Ring],
  thickness: Thickness,
  dowel: Dowel,
  core: Core,
  well: Well?,
  filling: Filling,
) -> Bool {
  require 0 < layers.size <= max_height_mm
  claim result == stands_threaded(layers, thickness, dowel, core.density, well, filling.density)

  load = threaded_load(layers, dowel, core, well)
  tube = well.map(it => cylinder(it.tube.radius(), it.floor(), it.tube.length(), filling.density))
    else Mass { weight: 0, moment: 0 }
  (i128(load.moment) * thickness * thickness + tube.moment) * weighed_slope_per_mille
    <= (i128(load.weight) * thickness + tube.weight) * 2 * 1000 * layers[0].narrowest()
}

pub fn is_steady_on_dowel(layers: [Ring], thickness: Thickness, dowel: Dowel, well: Well?) -> Bool {
  require 0 < layers.size <= max_height_mm
  claim result == stands_on_dowel(layers, thickness, dowel, well)

  Core.all.all(core => {
    Filling.all.all(filling => is_steady_threaded(layers, thickness, dowel, core, well, filling))
  })
}

// Every hole is inside its layer.
spec fn surrounds_holes(layers: [Ring], dowel: Dowel, well: Well?) -> Bool {
  (every ring in layers {
    ring.first >= dowel.radius() and ring.second >= dowel.radius()
  }) and if well is some(it) { surrounds(layers, it) }
}

// No layer weighs less than nothing, so the center of gravity is no higher than the top one's
// middle.
proof fn threaded_center_is_low(layers: [Ring], dowel: Dowel, density: Size, well: Well?) {
  require surrounds_holes(layers, dowel, well)

  spec weighs = threaded_weight(layers, dowel, density, well)
  claim weighs >= 0
  claim threaded_moment(layers, dowel, density, well) <= (2 * layers.size - 1) * weighs

  if layers.size > 0 {
    threaded_center_is_low(layers[..layers.size - 1], dowel, density, well)
  }
}

// The widest foot does for a weight that's 223 mm up, which no layer's middle is above.
pub proof fn widest_foot_holds_any_dowel(
  layers: [Ring],
  thickness: Thickness,
  dowel: Dowel,
  density: Size,
  well: Well?,
) {
  require has_widest_foot(layers) and surrounds_holes(layers, dowel, well)
  require (layers.size - 1) * thickness <= 220_000
  require if well is some(it) { 2 * it.floor() + it.tube.length() <= 2 * 220_000 }
  claim stands_threaded(layers, thickness, dowel, density, well, 0)
  claim stands_threaded(layers, thickness, dowel, density, well, 8)

  threaded_center_is_low(layers, dowel, density, well)
  spec weighs = threaded_weight(layers, dowel, density, well)
  spec moment = threaded_moment(layers, dowel, density, well)
  prove (2 * layers.size - 1) * thickness <= 2 * 223_000
  prove moment * thickness <= (2 * layers.size - 1) * thickness * weighs
}
