// Paints the glazed vase, a pixel at a time. The camera never looks from below, so a ring can only
// be hidden by those above it. They're painted from the rim down, each where nothing is yet.
import math { tau }
import ./camera { Camera }
import ./glaze { Color, Glaze, coat_columns, color_of }
import ./lighting { Light, Lighting }
import ./outline { level_count }
import ./shading { Form, ring_between, strip_at }

const gold = color_of(0xe8b84f)
const black = color_of(0)

// The rim and the foot each have a gilded band of this many levels.
const gilded_levels = 5

const arc_steps = 1024

// `arcs` says how many of the coat's columns round from the right edge each point across a ring is.
// Being unique keeps these tables inside the Wasm module, so they aren't copied at each frame.
pub unique type Kiln { lighting: Lighting, coat: List<u8>, arcs: List<Int> }

export fn Kiln.new() -> Kiln {
  arcs = List.filled_by(2 * arc_steps + 1, i => columns_in((F64(i) / F64(arc_steps) - 1.0).acos()))
  Kiln { lighting: Lighting(), coat: glaze.coat(), arcs }
}

fn columns_in(angle: F64) -> Int {
  (angle.floor_mod(tau) / tau * F64(coat_columns)).to_int_clamped(0, coat_columns)
}

// A picture of `width` by `height` pixels, and the camera that takes it.
pub data Shot { camera: Camera, width: Int, height: Int }

// Gives four bytes for each pixel, as a canvas has. Those beside the vase are clear.
export fn Kiln.paint(self, shot: Shot, form: Form, finish: Glaze) -> List<u8> {
  var pixels = List.filled(4 * shot.width * shot.height, u8(0))
  colors = finish.colors()
  @paint_mouth(edit pixels, shot, form, colors[200])

  // With a ring for each row of pixels, there are no gaps between them.
  count = (F64(form.height()) * shot.camera.scale).ceil().to_int_clamped(1, 100_000)
  for i in reverse 0..count {
    @paint_ring(edit pixels, shot, form, colors, (F64(i) + 0.5) / F64(count) * F64(level_count))
  }

  pixels
}

fn Kiln.paint_ring(self, edit pixels: [u8], shot: Shot, form: Form, colors: [Color], level: F64) {
  camera = shot.camera
  ring = ring_between(form, level)
  oval = camera.oval(ring)
  strip = strip_at(form, level, camera)
  middle = camera.y_at(level * F64(form.level_height))
  row = level.to_int_clamped(0, level_count - 1)
  is_gilded = row < gilded_levels or row >= level_count - gilded_levels
  rightmost = columns_in(camera.rightmost_angle(ring)) + coat_columns

  for x in shot.column(-oval.half_width)..shot.column(oval.half_width) {
    right = (F64(x) + 0.5 - camera.x) / oval.half_width
    near = max(1.0 - right * right, 0.0).sqrt()
    arc = @arcs[((right + 1.0) * F64(arc_steps)).to_int_clamped(0, 2 * arc_steps)]
    front = shot.row(middle + right * oval.skew + near * oval.bulge)
    back = shot.row(middle + right * oval.skew - near * oval.bulge)
    if shot.is_clear(pixels, x, front) {
      color = if is_gilded { gold } else { colors[@thickness(row, rightmost + arc)] }
      shot.fill(edit pixels, x, front, back, color, strip.light(@lighting, right, near))
    }

    if shot.is_clear(pixels, x, back) {
      color = if is_gilded { gold } else { colors[@thickness(row, rightmost - arc)] }
      shot.fill(edit pixels, x, back, front, color, strip.light(@lighting, right, -near))
    }
  }
}

fn Kiln.thickness(self, level: Int, column: Int) -> u8 {
  @coat[level * coat_columns + column % coat_columns]
}

// The mouth is a gilded lip round the far side of the inside, which darkens as it goes down.
fn Kiln.paint_mouth(self, edit pixels: [u8], shot: Shot, form: Form, lining: Color) {
  oval = shot.camera.oval(form.rings[level_count - 1])
  if oval.bulge < 1.0 { return }
  top = shot.camera.y_at(F64(form.height()))
  for x in shot.column(-oval.half_width)..shot.column(oval.half_width) {
    right = (F64(x) + 0.5 - shot.camera.x) / oval.half_width
    edge = max(1.0 - right * right, 0.0).sqrt()
    middle = top + right * oval.skew
    inside = @lighting.facing(-0.9 * right, 0.3)
    for y in shot.row(middle - edge * oval.bulge)..=shot.row(middle + edge * oval.bulge) {
      near = (F64(y) + 0.5 - middle) / oval.bulge
      if right * right + near * near > 0.87 {
        shot.fill(edit pixels, x, y, y, gold, Light(0.95 - 0.15 * right, 0.12))
      } else {
        shot.fill(edit pixels, x, y, y, lining.toward(black, 0.2 + 0.3 * (near + edge)), inside)
      }
    }
  }
}

// The first column whose middle is beyond this distance from the axis.
fn Shot.column(self, offset: F64) -> Int { (@camera.x + offset + 0.5).to_int_clamped(0, @width) }

fn Shot.row(self, y: F64) -> Int { y.to_int_clamped(0, @height - 1) }

fn Shot.is_clear(self, pixels: [u8], x: Int, y: Int) -> Bool {
  pixels[4 * (y * @width + x) + 3] == 0
}

// Paints up or down a column, and stops at the first pixel that's already painted.
fn Shot.fill(self, edit pixels: [u8], x: Int, from: Int, to: Int, color: Color, light: Light) {
  var y = from
  while @is_clear(pixels, x, y) {
    at = 4 * (y * @width + x)
    pixels[at] = light.on(color.red)
    pixels[at + 1] = light.on(color.green)
    pixels[at + 2] = light.on(color.blue)
    pixels[at + 3] = 255
    if y < to { y += 1 } else if y > to { y -= 1 }
  }
}
