// Puts the kiln's picture of the vase on a canvas.
import browser
import ./camera { Camera }
import ./glaze { Glaze }
import ./kiln { Kiln, Shot }
import ./measures { greatest_width }
import ./shading { Form }
import ./vase { Vase }

// The vase is painted at up to twice its size, which smooths its edges. These limits on its height,
// in pixels, keep a frame quick.
const tallest_painting = 1200.0
const tallest_while_turning = 680.0

pub fn draw_glazed(
  pen: CanvasRenderingContext2D,
  kiln: Kiln,
  camera: Camera,
  vase: Vase,
  glaze: Glaze,
  is_turning: Bool,
) {
  height = F64(vase.plan.proportions.height()) * camera.scale
  half_width = (F64(greatest_width(vase)) / 2.0 * camera.scale + 1.0).ceil()
  overhang = (half_width * camera.tilt.sin() + 2.0).ceil()
  tallest = if is_turning { tallest_while_turning } else { tallest_painting }
  zoom = min(2.0, tallest / height)
  shot = Shot {
    camera: Camera {
      ..camera,
      x: half_width * zoom,
      y: (height + overhang) * zoom,
      scale: camera.scale * zoom,
    },
    width: (2.0 * half_width * zoom).to_int_clamped(1, 4096),
    height: ((height + 2.0 * overhang) * zoom).to_int_clamped(1, 4096),
  }

  form = Form { rings: vase.rings, level_height: vase.plan.proportions.level_height() }
  image = ImageData(kiln.paint(shot, form, glaze), shot.width, sh: shot.height)
  painting = OffscreenCanvas(shot.width, shot.height)
  brush = painting.get_context("2d") else panic("a new canvas has a 2D context")
  brush.put_image_data(image, 0, 0)
  (left, top) = (camera.x - half_width, camera.y - height - overhang)
  pen.draw_image(painting, left, top, F64(shot.width) / zoom, F64(shot.height) / zoom)
}
