// Draws the slices as they look when they're stacked.
import browser
import math { pi }
import ./camera { Camera, Oval }
import ./ring { Ring }
import ./slices { Slice }

const arc_steps = 32

// Draws the lowest `count` slices, and the dowel. A well's slices come after that, since they hide
// its end.
pub fn draw_stack(pen: CanvasRenderingContext2D, camera: Camera, slices: [Slice], count: Int) {
  on_dowel = slices.count(slice => not slice.is_in_well)
  threaded = min(count, on_dowel)
  for slice in slices[..threaded] { draw_slice(pen, camera, slice) }
  if count == threaded { draw_number(pen, camera, slices[count - 1]) }
  draw_dowel(pen, camera, slices[threaded - 1], slices[on_dowel - 1].top)
  for slice in slices[threaded..count] { draw_slice(pen, camera, slice) }
  if count > threaded { draw_number_beside_hole(pen, camera, slices[count - 1]) }
}

fn hole_of(camera: Camera, slice: Slice) -> Oval {
  camera.oval(Ring { first: slice.hole_radius, second: slice.hole_radius })
}

fn draw_slice(pen: CanvasRenderingContext2D, camera: Camera, slice: Slice) {
  if slice.is_in_well { draw_inside(pen, camera, slice) }
  draw_edge(pen, camera, slice)
  draw_top(pen, camera, slice)
  draw_mark(pen, camera, slice)
}

// The far side of a well's hole, which is in shadow.
fn draw_inside(pen: CanvasRenderingContext2D, camera: Camera, slice: Slice) {
  hole = hole_of(camera, slice)
  pen.begin_path()
  trace_arc(pen, camera, hole, slice.top, pi, 2.0 * pi)
  trace_arc(pen, camera, hole, slice.bottom, 2.0 * pi, pi)
  pen.close_path()
  pen.fill_style = "#4a3018"
  pen.fill()
  pen.stroke_style = "#382310"
  pen.line_width = 0.7
  pen.stroke()
}

fn draw_edge(pen: CanvasRenderingContext2D, camera: Camera, slice: Slice) {
  oval = camera.oval(slice.ring)
  pen.begin_path()
  trace_arc(pen, camera, oval, slice.top, 0.0, pi)
  trace_arc(pen, camera, oval, slice.bottom, pi, 0.0)
  pen.close_path()

  shading = pen.create_linear_gradient(camera.x - oval.half_width, 0, camera.x + oval.half_width, 0)
  shading.add_color_stop(0, "#a87c4a")
  shading.add_color_stop(0.28, "#d2a56c")
  shading.add_color_stop(1, "#6c4a28")
  pen.fill_style = shading
  pen.fill()
  pen.stroke_style = "rgb(60 38 18 / 0.55)"
  pen.line_width = 0.7
  pen.stroke()
}

fn draw_top(pen: CanvasRenderingContext2D, camera: Camera, slice: Slice) {
  oval = camera.oval(slice.ring)
  pen.begin_path()
  trace_arc(pen, camera, oval, slice.top, 0.0, pi)
  trace_arc(pen, camera, oval, slice.top, pi, 2.0 * pi)

  // Going round the hole the other way leaves it open.
  if slice.is_in_well {
    trace_arc(pen, camera, hole_of(camera, slice), slice.top, 2.0 * pi, 0.0)
  }

  pen.fill_style = "#e8cda2"
  pen.fill()
}

fn trace_arc(
  pen: CanvasRenderingContext2D,
  camera: Camera,
  oval: Oval,
  height: Int,
  from: F64,
  to: F64,
) {
  middle = camera.y_at(F64(height))
  for step in 0..=arc_steps {
    angle = from + (to - from) * F64(step) / F64(arc_steps)
    (right, near) = (angle.cos(), angle.sin())
    pen.line_to(camera.x + right * oval.half_width, middle + right * oval.skew + near * oval.bulge)
  }
}

fn draw_mark(pen: CanvasRenderingContext2D, camera: Camera, slice: Slice) {
  var corners: List<(Int, Int)> = [(slice.mark.to, slice.top)]
  if camera.tilt > 0.05 { corners.insert(0, (slice.mark.from, slice.top)) }

  // The mark goes on down the cut edge, which shows for half of each turn.
  if camera.turn.sin() <= 0.0 { corners.push((slice.mark.to, slice.bottom)) }
  pen.begin_path()
  for (out, height) in corners {
    (x, y) = camera.project(F64(out), 0.0, F64(height))
    pen.line_to(x, y)
  }

  pen.stroke_style = "#1c4fd1"
  pen.line_width = 1.5
  pen.stroke()
}

// The number stays in front of the dowel, where it can be read, unless a thick one would cover it.
fn draw_number(pen: CanvasRenderingContext2D, camera: Camera, slice: Slice) {
  if 100 * slice.hole_radius > 30 * slice.ring.narrowest() {
    draw_number_beside_hole(pen, camera, slice)
    return
  }

  bulge = camera.oval(slice.ring).bulge
  if bulge < 5.0 { return }
  choose_digits(pen, 0.6 * bulge)
  pen.fill_text("{slice.number}", camera.x, camera.y_at(F64(slice.top)) + 0.55 * bulge)
}

// The wall in front of a wide hole can look too thin for a number, so that goes beside the hole, on
// the side away from the mark.
fn draw_number_beside_hole(pen: CanvasRenderingContext2D, camera: Camera, slice: Slice) {
  if camera.tilt <= 0.05 { return }
  wall = F64(slice.ring.narrowest() - slice.hole_radius) * camera.scale
  out = F64(slice.hole_radius) * camera.scale + 0.43 * wall
  x = if camera.turn.cos() >= 0.0 { camera.x - out } else { camera.x + out }
  choose_digits(pen, 1.8 * wall * camera.tilt.sin())
  pen.fill_text("{slice.number}", x, camera.y_at(F64(slice.top)), 0.66 * wall)
}

fn choose_digits(pen: CanvasRenderingContext2D, size: F64) {
  pen.fill_style = "#1c4fd1"
  pen.font = "600 {min(size, 20.0)}px sans-serif"
  pen.text_align = :center
  pen.text_baseline = :middle
}

// Draws the part of the dowel that's still bare, which fills the latest slice's hole.
fn draw_dowel(pen: CanvasRenderingContext2D, camera: Camera, latest: Slice, to: Int) {
  radius = F64(latest.hole_radius) * camera.scale
  bulge = radius * camera.tilt.sin()
  pen.begin_path()
  pen.ellipse(camera.x, camera.y_at(F64(latest.top)), radius, bulge, 0, 0, pi)
  pen.ellipse(camera.x, camera.y_at(F64(to)), radius, bulge, 0, pi, 2.0 * pi)
  pen.fill_style = "#b98a55"
  pen.fill()
}
