// Cuts the vase into layers of cardboard.
import ./balance { cardboard_stands }
import ./holes { has_wall }
import ./lengths { Radius, mm }
import ./outline { level_count }
import ./plan { Plan }
import ./ring { Ring, is_solid }
import ./vase { Vase }

// An alignment mark is a line along a ring's first radius. Its ends are measured from the middle.
pub data Mark { from: Radius, to: Radius }

// A slice fills the heights from `bottom` up to, but not including, `top`.
pub data Slice {
  key number: Int,
  bottom: Size,
  top: Size,
  ring: Ring,
  // A well's hole may be wider than the dowel's, narrower or the same.
  is_in_well: Bool,
  hole_radius: Radius,
  mark: Mark,
} where bottom < top

pub spec fn is_markable(slice: Slice) -> Bool {
  has_wall(slice.ring, slice.hole_radius)
    and slice.mark == Mark { from: slice.hole_radius, to: slice.ring.first }
}

// Two slices meet over a ring that's 7 mm wide, from the upper one's hole outward. Where the lower
// one's hole is wider, the ring is partly on the dowel's end, which is level with the top of it.
spec fn rests_on(upper: Slice, lower: Slice) -> Bool {
  outside = min(min(upper.ring.first, upper.ring.second), min(lower.ring.first, lower.ring.second))
  is_on_dowel_end = upper.is_in_well and not lower.is_in_well
  outside - upper.hole_radius >= 7 * mm
    and (lower.hole_radius <= upper.hole_radius or is_on_dowel_end)
}

// How wide the hole is in a slice that starts at this height.
pub spec fn hole_width_at(bottom: Int, plan: Plan) -> Int {
  if plan.well is some(it) and bottom >= it.floor() {
    (it.tube.width_mm + 1) * mm
  } else {
    plan.dowel.width_tenths * 100
  }
}

pub fn slices_of(vase: Vase) -> List<Slice> {
  spec thickness = vase.plan.thickness

  // The stack reaches the vase's height, with no slice to spare.
  claim (result.size - 1) * thickness
    < vase.plan.proportions.height_mm * mm
    <= result.size * thickness
  claim every i, slice in result {
    slice.number == i + 1 and slice.bottom == i * thickness and slice.top == (i + 1) * thickness
  }

  // Each slice has the vase's shape at the middle of as much of its layer as the vase fills, so no
  // feature slips up or down.
  claim every slice in result {
    filled = min(thickness, vase.plan.proportions.height() - slice.bottom)
    every level, ring in vase.rings {
      if is_in_level(slice.bottom + filled / 2, level, vase) { slice.ring == ring }
    }
  }

  // A well is unbroken from its floor to the top, and no hole comes near an edge.
  claim every slice in result {
    2 * slice.hole_radius == hole_width_at(slice.bottom, vase.plan)
      and has_wall(slice.ring, slice.hole_radius)
  }

  claim every slice in result {
    slice.is_in_well == (vase.plan.well is some(well) and slice.bottom >= well.floor())
  }

  // Each mark runs from the hole to the edge, and is long enough to see.
  claim every slice in result {
    slice.mark == Mark { from: slice.hole_radius, to: slice.ring.first }
      and slice.mark.to - slice.mark.from >= 7 * mm
  }

  claim every slice in result { is_solid(slice.ring) }

  // The stack holds together.
  claim every i in 1..result.size { rests_on(result[i], result[i - 1]) }

  // The stack is what gets built, so it has to be steady too.
  claim cardboard_stands(result.map(slice => slice.ring), vase.plan)

  layers = vase.layers()
  List.filled_by(layers.size, layer => slice_for(layers[layer], vase.plan, layer))
}

// The levels share the vase's height equally. This says so without `level_height`, which the code
// divides by.
spec fn is_in_level(height: Int, level: Int, vase: Vase) -> Bool {
  whole = vase.plan.proportions.height_mm * mm
  level * whole <= height * level_count < (level + 1) * whole
}

fn slice_for(ring: Ring, plan: Plan, layer: Int) -> Slice {
  (bottom, top) = (layer * plan.thickness, (layer + 1) * plan.thickness)
  (is_in_well, hole_radius) = if plan.well is some(it) and layer >= it.slices_below {
    (true, it.radius())
  } else {
    (false, plan.dowel.radius())
  }

  mark = Mark { from: hole_radius, to: ring.first }
  Slice { number: layer + 1, bottom, top, ring, is_in_well, hole_radius, mark }
}

pub proof fn every_height_has_one_slice(vase: Vase, height: Int) {
  require 0 <= height < vase.plan.proportions.height_mm * mm
  claim height / vase.plan.thickness < slices_of(vase).size
  claim every i, slice in slices_of(vase) {
    (slice.bottom <= height < slice.top) == (i == height / vase.plan.thickness)
  }
}
