// Draws a head that looks to the left, in the units of a face's frame.
import browser
import ./face { Face }
import ./glaze { Color, color_of }
import ./pegs { pegs_of }
import ./profile { profile_of, row_count }

const afterglow = color_of(0xf0b48a)

// Adds the profile to the pen's path, from the throat up.
fn trace_profile(pen: CanvasRenderingContext2D, face: Face) {
  profile = profile_of(face)
  for row in 0..row_count {
    point = profile.point(row)
    pen.line_to(point.back, point.down)
  }
}

fn trace_head(pen: CanvasRenderingContext2D, face: Face) {
  pegs = pegs_of(face)
  (top, throat) = (pegs[0].back, pegs[pegs.size - 1].back)
  pen.begin_path()
  pen.move_to(throat - 2, 1100)
  trace_profile(pen, face)
  pen.bezier_curve_to(top + 130, -80, 620, -110, 900, -30)
  pen.line_to(900, 1100)
}

pub fn draw_silhouette(pen: CanvasRenderingContext2D, face: Face) {
  trace_head(pen, face)
  pen.fill_style = "#2e2320"
  pen.fill()
  draw_eye(pen, face)
}

// A pale line inside a dark one shows up on any photo.
pub fn draw_outline(pen: CanvasRenderingContext2D, face: Face) {
  pen.begin_path()
  trace_profile(pen, face)
  for (color, width) in [("rgb(0 0 0 / 0.55)", 8), ("white", 4)] {
    pen.stroke_style = color
    pen.line_width = width
    pen.stroke()
  }

  draw_eye(pen, face)
}

// Only the profile is anyone's own, so the crown and the neck fade away.
pub fn draw_head(pen: CanvasRenderingContext2D, face: Face, color: Color) {
  trace_head(pen, face)
  skin = pen.create_radial_gradient(110, 460, 0, 110, 460, 640)
  for stop in 0..=20 {
    out = F64(stop) / 20.0
    Color { red, green, blue } = color.toward(afterglow, out * out)
    skin.add_color_stop(out, "rgb({red} {green} {blue} / {(1.0 - out.powi(6)).powi(2)})")
  }

  pen.fill_style = skin
  pen.fill()
  draw_eye(pen, face)
}

// A closed eye and an eyebrow are enough to make anyone see a face.
fn draw_eye(pen: CanvasRenderingContext2D, face: Face) {
  (x, y) = (196 - face.nose_root / 4, 372 - face.brow_height / 2)
  pen.stroke_style = "rgb(122 84 60 / 0.75)"
  pen.line_cap = :round
  pen.line_width = 5
  pen.begin_path()
  pen.move_to(x, y)
  pen.quadratic_curve_to(x + 30, y + 22, x + 72, y + 2)
  pen.move_to(x - 22, y - 62)
  pen.quadratic_curve_to(x + 36, y - 90, x + 104, y - 52)
  pen.stroke()
}
