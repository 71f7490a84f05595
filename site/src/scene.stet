// Draws the room that the vase stands in, and the faces in the space beside it.
import browser
import math { tau }
import ./camera { Camera }
import ./design { Design, Side }
import ./framing { camera_for }
import ./glaze { color_of }
import ./glazed { draw_glazed }
import ./head { draw_head }
import ./kiln { Kiln }
import ./outline { foot_levels }
import ./profile { row_count, row_height }
import ./slices { Slice }
import ./stack { draw_stack }
import ./surface { Surface }
import ./turntable { Turntable }
import ./vase { Vase }

pub fn draw_fired(
  surface: Surface,
  kiln: Kiln,
  design: Design,
  vase: Vase,
  wheel: Turntable,
  shows_faces: Bool,
) {
  camera = camera_for(surface.width, surface.height, vase, wheel)
  draw_room(surface)
  if shows_faces { draw_faces(surface.pen, camera, design, vase, wheel) }
  draw_wheel(surface.pen, camera, vase)
  draw_glazed(surface.pen, kiln, camera, vase, design.glaze, wheel.is_turning())
}

// Draws the lowest `count` slices. Until they're all there, it looks down on the latest one.
pub fn draw_cardboard(
  surface: Surface,
  design: Design,
  vase: Vase,
  wheel: Turntable,
  shows_faces: Bool,
  slices: [Slice],
  count: Int,
) {
  is_whole = count == slices.size
  camera = camera_for(surface.width, surface.height, vase, wheel, is_whole: is_whole)
  draw_room(surface)
  if shows_faces and is_whole { draw_faces(surface.pen, camera, design, vase, wheel) }
  draw_wheel(surface.pen, camera, vase)
  draw_stack(surface.pen, camera, slices, count)
}

fn draw_room(surface: Surface) {
  Surface { pen, width, height } = surface
  glow = pen.create_radial_gradient(
    width / 2.0,
    height * 0.45,
    0,
    width / 2.0,
    height * 0.45,
    0.75 * max(width, height),
  )
  glow.add_color_stop(0, "#574a45")
  glow.add_color_stop(1, "#171314")
  pen.fill_style = glow
  pen.fill_rect(0, 0, width, height)
}

// The potter's wheel has a dot at each of the four marked angles.
fn draw_wheel(pen: CanvasRenderingContext2D, camera: Camera, vase: Vase) {
  radius = F64(vase.rings[0].widest()) * 1.16
  across = radius * camera.scale
  (deep, thickness) = (across * camera.tilt.sin(), across * 0.07)
  pen.fill_style = "#54392a"
  pen.begin_path()
  pen.ellipse(camera.x, camera.y + thickness, across, deep, 0, 0, tau / 2.0)
  pen.ellipse(camera.x, camera.y, across, deep, 0, tau / 2.0, tau)
  pen.fill()
  pen.fill_style = "#7a5840"
  pen.begin_path()
  pen.ellipse(camera.x, camera.y, across, deep, 0, 0, tau)
  pen.fill()

  pen.fill_style = "#e8b84f"
  for mark in 0..4 {
    angle = camera.turn - F64(mark) * tau / 4.0
    if angle.cos() < 0.1 { continue }
    (x, y) = (camera.x + across * angle.sin(), camera.y + thickness / 2.0 + deep * angle.cos())
    pen.begin_path()
    pen.ellipse(x, y, thickness / 4.0 * angle.cos(), thickness / 4.0, 0, 0, tau)
    pen.fill()
  }
}

// Draws a pair of faces from their own profile, so that they'd show any fault in the vase's
// outline.
fn draw_faces(
  pen: CanvasRenderingContext2D,
  camera: Camera,
  design: Design,
  vase: Vase,
  wheel: Turntable,
) {
  (side, opacity) = (wheel.nearest_side(), wheel.face_opacity())
  if opacity == 0.0 { return }
  front = F64(vase.plan.proportions.asked_radius(0) + side.shift_in(vase)) * camera.scale
  level = F64(vase.plan.proportions.level_height()) * camera.scale
  unit = level / F64(row_height)
  for direction in [-1.0, 1.0] {
    pen.save()
    pen.global_alpha = opacity
    pen.translate(camera.x + direction * front, camera.y - F64(foot_levels + row_count) * level)
    pen.scale(direction * unit, unit)
    draw_head(pen, design.person(side).face, color_of(design.glaze.faces))
    pen.restore()
  }
}

// Writes the name under the vase, if these faces have been given one.
pub fn draw_name(surface: Surface, design: Design, wheel: Turntable) {
  Surface { pen, width, height } = surface
  pen.font = "italic {0.06 * height}px Palatino, Georgia, serif"
  pen.text_align = :center
  pen.fill_style = "rgb(243 231 215 / {wheel.face_opacity()})"
  name = design.person(wheel.nearest_side()).trimmed_name()
  pen.fill_text(name, width / 2.0, 0.94 * height, 0.9 * width)
}
