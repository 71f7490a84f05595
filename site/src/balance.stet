// Works out whether a vase stands steadily on its foot, and how far it can lean.
import ./dowel { Dowel }
import ./layers { layers_of, max_thickness }
import ./lengths { max_radius }
import ./outline { level_count }
import ./plan { Plan }
import ./ring { Ring }
import ./well { Well }

// A steady vase can lean this far and still fall back on its foot. A foot that fits on a sheet of
// paper can manage that for the tallest vase, wherever its weight is.
pub const steady_degrees = 23

// What's weighed. The smooth vase is a stack too, of very thin layers with no holes.
pub data Stack { layers: [Ring], thickness: Size, dowel: Dowel? = none, well: Well? = none }
  where 0 < layers.size <= level_count and thickness <= max_thickness

// What's in the dowel's holes, how many times as dense as the cardboard that is, and the slope that
// the stack must then meet, which is its foot's narrower radius over its center of gravity's
// height. The tangent of 23° is just under 425 per mille. What 430 has to spare covers a dowel of
// up to 6 mm, so only a thicker one is weighed in the other two ways.
table Core  | density: u8 | slope_per_mille: u16 {
  cardboard | 1           | 430
  empty     | 0           | 425
  hardwood  | 6           | 425
}

// What's in a well. Each core is weighed with each of these.
table Filling | density: u8 {
  empty       | 0
  full_tube   | 8
}

// The smooth vase has to stand, and so does its cardboard stack, whose weight may be higher.
pub fn is_steady(rings: [Ring], plan: Plan) -> Bool {
  require rings.size == level_count
  claim result == stands_both_ways(rings, plan)

  layers = layers_of(rings, plan.proportions, plan.thickness)
  smooth_stack(rings, plan).is_steady() and cardboard_stack(layers, plan).is_steady()
}

// How far both of them can lean, in whole degrees.
pub fn tipping_degrees(rings: [Ring], plan: Plan) -> Int {
  layers = layers_of(rings, plan.proportions, plan.thickness)
  min(smooth_stack(rings, plan).tipping_degrees(), cardboard_stack(layers, plan).tipping_degrees())
}

fn smooth_stack(rings: [Ring], plan: Plan) -> Stack {
  Stack { layers: rings, thickness: plan.proportions.level_height() }
}

fn cardboard_stack(layers: [Ring], plan: Plan) -> Stack {
  Stack { layers, thickness: plan.thickness, dowel: plan.dowel, well: plan.well }
}

fn Stack.is_steady(self) -> Bool {
  claim result == stands(self)

  has_thick_dowel = @dowel is some(dowel) and dowel.is_thick()
  @is_steady_on(:cardboard)
    and (not has_thick_dowel or (@is_steady_on(:empty) and @is_steady_on(:hardwood)))
}

fn Stack.is_steady_on(self, core: Core) -> Bool {
  claim result == stands_on(self, core.density, core.slope_per_mille)

  layers = @mass_of_layers(core)
  Filling.all.all(filling => @is_within_slope(@with_tube(layers, filling), core))
}

// Nothing is rounded here, since that would widen a foot that only just stands.
fn Stack.is_within_slope(self, mass: Mass, core: Core) -> Bool {
  mass.moment * core.slope_per_mille <= mass.weight * 2 * 1000 * @layers[0].narrowest()
}

// How far it can lean before it topples, with any well empty or full. A dowel counts as cardboard.
pub fn Stack.tipping_degrees(self) -> Int {
  empty = @mass_of_layers(:cardboard)
  min(@lean_with(empty), @lean_with(@with_tube(empty, :full_tube)))
}

fn Stack.lean_with(self, mass: Mass) -> Int {
  center_height = F64(mass.moment) / F64(mass.weight) / 2.0
  F64(@layers[0].narrowest()).atan2(center_height).to_degrees().floor().to_int_clamped(0, 90)
}

// A weight is in cubic microns of cardboard, but for pi. A moment is that times the height of the
// center of gravity, in half microns.
data Mass { weight: i128, moment: i128 }

// No layer's area counts for more than this, even with its dowel.
const max_area = 2 * max_radius * max_radius

// The layers, with this core in the dowel's holes and nothing in the well.
fn Stack.mass_of_layers(self, core: Core) -> Mass {
  claim result.weight == weight_below(self, @layers.size, core.density) * @thickness
  claim result.moment == moment_below(self, @layers.size, core.density) * @thickness * @thickness

  (dowel_radius, well_radius) = (Int(@dowel?.radius() else 0), Int(@well?.radius() else 0))
  for_core = (Int(core.density) - 1) * dowel_radius * dowel_radius
  for_well = -well_radius * well_radius
  on_dowel = @well?.slices_below else @layers.size
  var total = 0, moment = 0
  for layer, ring in @layers {
    invariant total == weight_below(self, layer, core.density)
    invariant moment == moment_below(self, layer, core.density)
    invariant total.abs() <= layer * max_area and moment.abs() <= layer * 2 * level_count * max_area

    area = Int(ring.first) * ring.second + (if layer < on_dowel { for_core } else { for_well })
    total += area
    moment += area * (2 * layer + 1)
  }

  Mass { weight: i128(total) * @thickness, moment: i128(moment) * @thickness * @thickness }
}

// The tube is a cylinder that stands on the well's floor.
fn Stack.with_tube(self, mass: Mass, filling: Filling) -> Mass {
  well = @well else return mass
  (radius, length) = (well.tube.radius(), well.tube.length())
  tube = i128(radius) * radius * length * filling.density
  Mass { weight: mass.weight + tube, moment: mass.moment + tube * (2 * well.floor() + length) }
}

// The rest of this file is for the proofs. It has its own figures and sums, so that a slip in those
// above can't change what's claimed.

pub spec fn stands_both_ways(rings: [Ring], plan: Plan) -> Bool {
  require rings.size == level_count

  stands(Stack { layers: rings, thickness: plan.proportions.level_height() })
    and cardboard_stands(layers_of(rings, plan.proportions, plan.thickness), plan)
}

pub spec fn cardboard_stands(layers: [Ring], plan: Plan) -> Bool {
  require 0 < layers.size <= level_count

  stands(Stack { layers, thickness: plan.thickness, dowel: plan.dowel, well: plan.well })
}

// With a dowel over 6 mm wide, the stack also has to stand with no dowel, and on hardwood.
spec fn stands(stack: Stack) -> Bool {
  stands_on(stack, 1, 430)
    and if stack.dowel is some(dowel) and dowel.width_tenths > 60 {
      stands_on(stack, 0, 425) and stands_on(stack, 6, 425)
    }
}

// Any well may be empty, or have a tube that's eight times as dense as the cardboard.
spec fn stands_on(stack: Stack, dowel_density: Int, per_mille: Int) -> Bool {
  meets_slope(stack, dowel_density, 0, per_mille)
    and meets_slope(stack, dowel_density, 8, per_mille)
}

// The center of gravity is still over the foot when the stack leans across the foot's narrow way.
spec fn meets_slope(stack: Stack, dowel_density: Int, tube_density: Int, per_mille: Int) -> Bool {
  (tube, tube_moment) = if stack.well is some(well) {
    (radius, length) = (well.tube.width_mm * 500, well.tube.length_mm * 1000)
    weighs = tube_density * radius * radius * length
    (weighs, weighs * (2 * well.floor() + length))
  } else {
    (0, 0)
  }

  (count, thickness, foot) = (stack.layers.size, stack.thickness, stack.layers[0])
  weight = weight_below(stack, count, dowel_density) * thickness + tube
  moment = moment_below(stack, count, dowel_density) * thickness * thickness + tube_moment
  per_mille * moment <= 1000 * min(foot.first, foot.second) * 2 * weight
}

// An ellipse's area, but for pi, once its hole is cut. Below any well, a dowel fills that.
spec fn layer_weight(stack: Stack, layer: Int, dowel_density: Int) -> Int {
  require 0 <= layer < stack.layers.size

  area = stack.layers[layer].first * stack.layers[layer].second
  if stack.well is some(well) and layer >= well.slices_below {
    return area - well.radius() * well.radius()
  }

  dowel = stack.dowel else return area
  area + (dowel_density - 1) * dowel.radius() * dowel.radius()
}

spec fn weight_below(stack: Stack, count: Int, dowel_density: Int) -> Int {
  require count <= stack.layers.size

  if count <= 0 { return 0 }
  weight_below(stack, count - 1, dowel_density) + layer_weight(stack, count - 1, dowel_density)
}

// Each layer's weight times the height of its middle, which is counted in half layers.
spec fn moment_below(stack: Stack, count: Int, dowel_density: Int) -> Int {
  require count <= stack.layers.size

  if count <= 0 { return 0 }
  moment_below(stack, count - 1, dowel_density)
    + layer_weight(stack, count - 1, dowel_density) * (2 * count - 1)
}

// The widest foot always does, so the search for one has an end.
pub proof fn widest_foot_stands_both_ways(rings: [Ring], plan: Plan) {
  require rings.size == level_count

  spec layers = layers_of(rings, plan.proportions, plan.thickness)

  require is_on_widest_foot(smooth_stack(rings, plan))
  require is_on_widest_foot(cardboard_stack(layers, plan))

  claim stands_both_ways(rings, plan)

  widest_foot_stands(smooth_stack(rings, plan))

  // The stack may rise above the rim, but by less than its top layer.
  widest_foot_stands(cardboard_stack(layers, plan))
}

// The foot is the widest that fits on paper, and every hole is inside its layer. The top layer's
// bottom and the tube's middle are at most 220 mm up.
spec fn is_on_widest_foot(stack: Stack) -> Bool {
  stack.layers[0] == Ring { first: max_radius, second: max_radius }
    and stack.layers.size > 2
    and (stack.layers.size - 1) * stack.thickness <= 220_000
    and (if stack.well is some(well) { 2 * well.floor() + well.tube.length() <= 2 * 220_000 })
    and every layer, ring in stack.layers {
      (if stack.dowel is some(dowel) { ring.narrowest() >= dowel.radius() })
        and if stack.well is some(well) and layer >= well.slices_below {
          ring.narrowest() >= well.radius()
        }
    }
}

proof fn widest_foot_stands(stack: Stack) {
  require is_on_widest_foot(stack)
  claim stands(stack)

  center_is_under_220_mm(stack, 1)  // The dowel counts as cardboard.
  center_is_under_220_mm(stack, 0)  // Its holes are empty.
  center_is_under_220_mm(stack, 6)  // It's hardwood.
}

proof fn center_is_under_220_mm(stack: Stack, dowel_density: Size) {
  require is_on_widest_foot(stack) and dowel_density <= 6

  spec (count, thickness) = (stack.layers.size, stack.thickness)
  spec weight = weight_below(stack, count, dowel_density) * thickness
  spec moment = moment_below(stack, count, dowel_density) * thickness * thickness
  claim weight >= 0 and moment <= 2 * 220_000 * weight

  center_is_below_top_layer(stack, count, dowel_density)
  prove moment <= 2 * (count - 1) * thickness * weight
}

// The foot outweighs whatever the top layer has above its own bottom.
proof fn center_is_below_top_layer(stack: Stack, count: Size, dowel_density: Size) {
  require is_on_widest_foot(stack) and 2 < count <= stack.layers.size and dowel_density <= 6

  spec weight = weight_below(stack, count, dowel_density)
  claim 4 * weight >= 3 * max_radius * max_radius
  claim moment_below(stack, count, dowel_density) <= 2 * (count - 1) * weight

  if count > 3 { center_is_below_top_layer(stack, count - 1, dowel_density) }
}
