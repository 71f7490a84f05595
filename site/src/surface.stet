// A canvas that's ready to draw on, in the page's own pixels.
import browser

pub data Surface { pen: CanvasRenderingContext2D, width: F64, height: F64 }

// Clears a canvas, and makes it sharp at the size that it's shown. It's none while that's hidden.
pub fn prepare(canvas: HTMLCanvasElement) -> Surface? {
  if canvas.client_width == 0 or canvas.client_height == 0 { return none }
  sized(canvas, F64(canvas.client_width), F64(canvas.client_height), window.device_pixel_ratio)
}

pub fn sized(canvas: HTMLCanvasElement, width: F64, height: F64, density: F64) -> Surface {
  (across, down) =
    ((width * density).to_int_clamped(1, 16_384), (height * density).to_int_clamped(1, 16_384))
  if canvas.width != across { canvas.width = across }
  if canvas.height != down { canvas.height = down }
  pen = canvas.get_context("2d") else panic("a canvas has a 2D context")
  pen.set_transform(density, 0, 0, density, 0, 0)
  pen.clear_rect(0, 0, width, height)
  Surface { pen, width, height }
}
