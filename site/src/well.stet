// A glass test tube can be sunk into the stack, to hold water for a flower.
import json { Json }
import ./layers { Thickness }
import ./lengths { Radius, mm }
import ./outline { Proportions, max_height_mm }

pub const min_tube_width_mm = 10
pub const max_tube_width_mm = 25
pub const min_tube_length_mm = 50
pub const max_tube_length_mm = 150

pub type TubeWidthMm = Int where min_tube_width_mm <= it <= max_tube_width_mm
pub type TubeLengthMm = Int where min_tube_length_mm <= it <= max_tube_length_mm

// The width is measured outside the glass.
pub data Tube is Json { width_mm: TubeWidthMm = 16, length_mm: TubeLengthMm = 100 }

pub fn Tube.radius(self) -> Radius { @width_mm * mm / 2 }

pub fn Tube.length(self) -> Int { @length_mm * mm }

// The hole is this much wider than the tube.
const slack = 1 * mm

// At least this much of the stack stays on the dowel.
const min_floor = 30 * mm

// Fingers need this much of the tube to lift it by.
const min_grip = 10 * mm

// No slice is thinner than a millimeter.
type SliceCount = Int where 1 <= it <= max_height_mm

// The lowest `slices_below` slices are on the dowel, and the tube stands on the top one of those.
// The rest, up to the top of the stack, have its hole.
pub data Well { tube: Tube, thickness: Thickness, slices_below: SliceCount, top_slice: SliceCount }
  where slices_below < top_slice

pub fn Well.radius(self) -> Radius {
  claim 2 * result == (@tube.width_mm + 1) * 1000

  @tube.radius() + slack / 2
}

// The floor's height, which is also the dowel's length.
pub fn Well.floor(self) -> Int { @slices_below * @thickness }

pub fn Well.depth(self) -> Int { (@top_slice - @slices_below) * @thickness }

// How far the tube stands above the top slice, if it does.
pub fn Well.tube_showing(self) -> Size? {
  claim (result is none) == (@tube.length_mm * 1000 <= @depth())
  claim if result is some(showing) { @depth() + showing == @tube.length_mm * 1000 }

  if @tube.length() > @depth() { @tube.length() - @depth() } else { none }
}

pub fn Well.is_tube_easy_to_grip(self) -> Bool {
  claim result == (@floor() + @tube.length_mm * 1000 >= @top_slice * @thickness + 10_000)

  @tube_showing() is some(showing) and showing >= min_grip
}

pub fn well_for(tube: Tube, proportions: Proportions, thickness: Thickness) -> Well {
  claim result.tube == tube and result.thickness == thickness

  // It goes right up to the top of the stack, and leaves 30 mm below.
  spec top = result.floor() + result.depth()
  claim top - thickness < proportions.height_mm * 1000 <= top
  claim result.floor() >= 30_000

  // It has no slice to spare, and is only too shallow if another slice would leave too little.
  claim result.depth() - thickness < tube.length_mm * 1000
  claim result.depth() >= tube.length_mm * 1000 or result.floor() - thickness < 30_000

  top_slice = proportions.height().ceil_div(thickness)
  slices_below = max(top_slice - tube.length().ceil_div(thickness), min_floor.ceil_div(thickness))
  Well { tube, thickness, slices_below, top_slice }
}
