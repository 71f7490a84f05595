// Turns a face's pegs into its profile, which says how far back the skin is at each height.
import ./face { Face }
import ./pegs { Peg, frame_depth, frame_height, peg_count, pegs_of }

// The frame is cut into rows of equal height.
pub const row_count = 450
pub const row_height = frame_height / row_count

// Depths are whole numbers, so that the rules about them are exact. They count hundredths of the
// frame's unit.
pub const depths_per_unit = 100
pub const max_depth = frame_depth * depths_per_unit

pub type Depth = Int where 0 <= it <= max_depth

// Row 0 is at the throat, since a vase is built from the bottom.
pub data Profile { depths: List<Depth> } where depths.size == row_count

// A point in the frame, measured as a Peg is.
pub data Point { back: F64, down: F64 }

const samples_per_peg = 48

pub fn profile_of(face: Face) -> Profile {
  pegs = pegs_of(face)

  // The curve only reaches its end pegs one step beyond them.
  curve = List.filled_by((peg_count + 1) * samples_per_peg + 1, i => {
    curve_point(pegs, F64(i) / F64(samples_per_peg) - 1.0)
  })

  Profile { depths: List.filled_by(row_count, row => depth_at(curve, middle_of(row))) }
}

pub fn Profile.point(self, row: Int) -> Point {
  Point { back: F64(@depths[row]) / F64(depths_per_unit), down: middle_of(row) }
}

fn middle_of(row: Int) -> F64 { F64(frame_height) - (F64(row) + 0.5) * F64(row_height) }

fn depth_at(curve: [Point], down: F64) -> Depth {
  next = curve.partition_point(point => point.down < down)
  (above, below) = (curve[next - 1], curve[next])
  share = (down - above.down) / (below.down - above.down)
  back = above.back + (below.back - above.back) * share
  Depth((back * F64(depths_per_unit)).round().to_int() else panic("the curve only goes downward"))
}

// The point of the curve that's `along` pegs from the top. The curve is a cubic B-spline, which
// stays among its pegs and bends smoothly enough to carry a reflection.
pub fn curve_point(pegs: [Peg], along: F64) -> Point {
  nearest = along.floor().to_int_clamped(-1, peg_count)
  var point = Point { back: 0.0, down: 0.0 }
  for i in nearest - 1..=nearest + 2 {
    peg = pegs[i.clamp(0, pegs.size - 1)]
    weight = pull((along - F64(i)).abs())
    point.back += F64(peg.back) * weight
    point.down += F64(peg.down) * weight
  }

  point
}

fn pull(distance: F64) -> F64 {
  (max(2.0 - distance, 0.0).powi(3) - 4.0 * max(1.0 - distance, 0.0).powi(3)) / 6.0
}
