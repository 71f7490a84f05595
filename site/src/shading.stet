// Smooths the vase's levels into one glazed surface, and works out the light on it.
import ./camera { Camera }
import ./lengths { max_radius }
import ./lighting { Light, Lighting }
import ./outline { level_count }
import ./ring { Ring }

// A vase's shape as plain data, which can be passed to Wasm.
pub data Form { rings: List<Ring>, level_height: Int }

pub fn Form.height(self) -> Int { @rings.size * @level_height }

// The ring at any height, counted in levels. Each of the vase's own rings is halfway up its level.
pub fn ring_between(form: Form, level: F64) -> Ring {
  below = (level - 0.5).to_int_clamped(0, level_count - 2)
  share = (level - 0.5 - F64(below)).clamp(0.0, 1.0)
  (low, high) = (form.rings[below], form.rings[below + 1])
  Ring {
    first: between(low.first, high.first, share),
    second: between(low.second, high.second, share),
  }
}

fn between(from: Int, to: Int, share: F64) -> Int {
  (F64(from) + F64(to - from) * share).to_int_clamped(0, max_radius)
}

data Rotation { cos: F64, sin: F64 }

fn rotation(angle: F64) -> Rotation { Rotation { cos: angle.cos(), sin: angle.sin() } }

// The surface round one ring. A flare is how fast that radius grows with height.
pub type Strip {
  first: F64,
  second: F64,
  first_flare: F64,
  second_flare: F64,
  rightmost: Rotation,
  turn: Rotation,
  tilt: Rotation,
}

pub fn strip_at(form: Form, level: F64, camera: Camera) -> Strip {
  ring = ring_between(form, level)
  (below, above) = (ring_between(form, level - 1.0), ring_between(form, level + 1.0))
  rise = F64(2 * form.level_height)
  Strip {
    first: F64(ring.first),
    second: F64(ring.second),
    first_flare: (F64(above.first) - F64(below.first)) / rise,
    second_flare: (F64(above.second) - F64(below.second)) / rise,
    rightmost: rotation(camera.rightmost_angle(ring)),
    turn: rotation(camera.turn),
    tilt: rotation(camera.tilt),
  }
}

// The light on a point of the strip, which is given as it is for an Oval.
pub fn Strip.light(self, lighting: Lighting, right: F64, near: F64) -> Light {
  cos = right * @rightmost.cos - near * @rightmost.sin
  sin = right * @rightmost.sin + near * @rightmost.cos

  // This is the normal, along the two radii and the axis.
  (first, second) = (cos * @second, sin * @first)
  up = -(@first_flare * cos * first + @second_flare * sin * second)
  length = (first * first + second * second + up * up).sqrt()

  seen_right = first * @turn.cos + second * @turn.sin
  seen_up = up * @tilt.cos - (second * @turn.cos - first * @turn.sin) * @tilt.sin
  lighting.facing(seen_right / length, seen_up / length)
}
