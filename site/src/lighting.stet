// The room's light, worked out once for every direction that a surface can face.

// A surface shows its own color times `shade`, plus white times `gleam`. Both are in 256ths, since
// whole numbers are quicker for work that's done at every pixel.
pub type Light { shade: u16, gleam: u16 }

pub fn Light.new(shade: F64, gleam: F64) -> Light {
  Light {
    shade: u16((256.0 * shade * (1.0 - gleam)).to_int_clamped(0, 512)),
    gleam: u16((300.0 * gleam).to_int_clamped(0, 512)),
  }
}

pub fn Light.on(self, part: u8) -> u8 { u8(min(((Int(part) * @shade) >> 8) + @gleam, 255)) }

const steps = 160
const side = 2 * steps + 1

pub type Lighting { lights: List<Light> }

pub fn Lighting.new() -> Lighting {
  Lighting {
    lights: List.filled_by(side * side, i => {
      light_on(F64(i % side - steps) / F64(steps), F64(i / side - steps) / F64(steps))
    }),
  }
}

// `right` and `up` are two parts of the surface's unit normal, and the third is toward the camera.
pub fn Lighting.facing(self, right: F64, up: F64) -> read Light {
  @lights[step_of(up) * side + step_of(right)]
}

fn step_of(part: F64) -> Int {
  ((part + 1.0) * F64(steps) + 0.5).to_int_clamped(0, side - 1)
}

// There's a tall window of two panes on the left, a lamp behind on the right, and a pale table.
fn light_on(right: F64, up: F64) -> Light {
  near = max(1.0 - right * right - up * up, 0.0).sqrt()
  daylight = max(-0.55 * right + 0.4 * up + 0.73 * near, 0.0)
  from_table = max(-up, 0.0)

  // These two angles say where the surface reflects the line of sight to.
  bearing = (2.0 * near * right).atan2(2.0 * near * near - 1.0)
  elevation = (2.0 * near * up).clamp(-1.0, 1.0).asin()
  panes = (band(bearing, -1.15, -0.88) + band(bearing, -0.78, -0.55)) * band(elevation, -0.75, 0.95)
  lamp = band(bearing, 1.75, 2.15) * band(elevation, -0.9, 0.9)
  shade = 0.3 + 0.72 * daylight + 0.22 * from_table
  gleam = 0.5 * panes + 0.24 * lamp + 0.1 * daylight.powi(14) + 0.22 * (1.0 - near).powi(3)
  Light(shade, gleam)
}

// This is 1 between the two angles and 0 outside them, with soft edges.
fn band(angle: F64, from: F64, to: F64) -> F64 {
  inside = (min(angle - from, to - angle) / 0.14 + 0.5).clamp(0.0, 1.0)
  inside * inside * (3.0 - 2.0 * inside)
}
