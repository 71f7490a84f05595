// Draws the slices as they look when they're stacked.
import browser
import math { pi }
import ./camera { Camera, Oval }
import ./slices { Slice, dowel_radius }

const arc_steps = 32

pub fn draw_stack(pen: CanvasRenderingContext2D, camera: Camera, slices: [Slice]) {
  for slice in slices {
    draw_edge(pen, camera, slice)
    draw_top(pen, camera, slice)
    draw_mark(pen, camera, slice)
  }

  draw_number(pen, camera, slices.last() else return)
}

fn draw_edge(pen: CanvasRenderingContext2D, camera: Camera, slice: Slice) {
  oval = camera.oval(slice.ring)
  pen.begin_path()
  trace_arc(pen, camera, oval, slice.top, 0.0, pi)
  trace_arc(pen, camera, oval, slice.bottom, pi, 0.0)
  pen.close_path()

  shading = pen.create_linear_gradient(camera.x - oval.half_width, 0, camera.x + oval.half_width, 0)
  shading.add_color_stop(0, "#a87c4a")
  shading.add_color_stop(0.28, "#d2a56c")
  shading.add_color_stop(1, "#6c4a28")
  pen.fill_style = shading
  pen.fill()
  pen.stroke_style = "rgb(60 38 18 / 0.55)"
  pen.line_width = 0.7
  pen.stroke()
}

fn draw_top(pen: CanvasRenderingContext2D, camera: Camera, slice: Slice) {
  oval = camera.oval(slice.ring)
  pen.begin_path()
  trace_arc(pen, camera, oval, slice.top, 0.0, pi)
  trace_arc(pen, camera, oval, slice.top, pi, 2.0 * pi)
  pen.fill_style = "#e8cda2"
  pen.fill()
}

fn trace_arc(
  pen: CanvasRenderingContext2D,
  camera: Camera,
  oval: Oval,
  height: Int,
  from: F64,
  to: F64,
) {
  middle = camera.y_at(F64(height))
  for step in 0..=arc_steps {
    angle = from + (to - from) * F64(step) / F64(arc_steps)
    (right, near) = (angle.cos(), angle.sin())
    pen.line_to(camera.x + right * oval.half_width, middle + right * oval.skew + near * oval.bulge)
  }
}

fn draw_mark(pen: CanvasRenderingContext2D, camera: Camera, slice: Slice) {
  var corners: List<(Int, Int)> = [(slice.mark.to, slice.top)]
  if camera.tilt > 0.05 { corners.insert(0, (slice.mark.from, slice.top)) }

  // The mark goes on down the cut edge, which shows for half of each turn.
  if camera.turn.sin() <= 0.0 { corners.push((slice.mark.to, slice.bottom)) }
  pen.begin_path()
  for (out, height) in corners {
    (x, y) = camera.project(F64(out), 0.0, F64(height))
    pen.line_to(x, y)
  }

  pen.stroke_style = "#1c4fd1"
  pen.line_width = 1.5
  pen.stroke()
}

// The number stays in front of the dowel, where it can be read.
fn draw_number(pen: CanvasRenderingContext2D, camera: Camera, slice: Slice) {
  bulge = camera.oval(slice.ring).bulge
  if bulge < 5.0 { return }
  pen.fill_style = "#1c4fd1"
  pen.font = "600 {min(0.6 * bulge, 20.0)}px sans-serif"
  pen.text_align = :center
  pen.text_baseline = :middle
  pen.fill_text("{slice.number}", camera.x, camera.y_at(F64(slice.top)) + 0.55 * bulge)
}

// Draws the part of the dowel that's still bare.
pub fn draw_dowel(pen: CanvasRenderingContext2D, camera: Camera, from: Int, to: Int) {
  radius = F64(dowel_radius) * camera.scale
  bulge = radius * camera.tilt.sin()
  pen.begin_path()
  pen.ellipse(camera.x, camera.y_at(F64(from)), radius, bulge, 0, 0, pi)
  pen.ellipse(camera.x, camera.y_at(F64(to)), radius, bulge, 0, pi, 2.0 * pi)
  pen.fill_style = "#b98a55"
  pen.fill()
}
