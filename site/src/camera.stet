// Says where the vase's rings fall in a picture. There's no perspective, which would bend the
// faces.
import ./ring { Ring }

// `x` and `y` are the pixel at the middle of the vase's base, and `scale` is in pixels to a micron.
// The vase has turned by `turn`, and the camera looks down at it by `tilt`, both in radians.
pub data Camera { x: F64, y: F64, scale: F64, turn: F64 = 0.0, tilt: F64 = 0.0 }

// How far down the picture the vase's axis is, at this height.
pub fn Camera.y_at(self, height: F64) -> F64 { @y - height * @scale * @tilt.cos() }

// A ring as the camera sees it, in pixels. Its edge is a unit circle, stretched: the point that's
// `right` across that circle and `near` toward the camera is drawn `right * half_width` to the
// right of the axis, and `right * skew + near * bulge` below it.
pub data Oval { half_width: F64, skew: F64, bulge: F64 }

pub fn Camera.oval(self, ring: Ring) -> Oval {
  (first, second) = (F64(ring.first) * @scale, F64(ring.second) * @scale)
  (cos, sin) = (@turn.cos(), @turn.sin())

  // This is what blends one face into the other. It's `first` before any turn, and `second` after
  // a quarter.
  half_width = (first * cos).hypot(second * sin)
  Oval {
    half_width,
    skew: (second * second - first * first) * sin * cos / half_width * @tilt.sin(),
    bulge: first * second / half_width * @tilt.sin(),
  }
}

// The angle round the ring, from its first radius, of the point that's drawn furthest to the right.
pub fn Camera.rightmost_angle(self, ring: Ring) -> F64 {
  (F64(ring.second) * @turn.sin()).atan2(F64(ring.first) * @turn.cos())
}

// Where a point is drawn, given how far it is along the first and second radii, and its height.
pub fn Camera.project(self, first: F64, second: F64, height: F64) -> (F64, F64) {
  right = first * @turn.cos() + second * @turn.sin()
  near = second * @turn.cos() - first * @turn.sin()
  (@x + right * @scale, @y_at(height) + near * @scale * @tilt.sin())
}
