// The photos that are being traced. They're never saved or sent anywhere.
import browser
import widgets/toasts
import ./design { Side }
import ./profile { Point }

// The photo is placed in a face's frame. At a zoom of 100, it's this many units tall.
const usual_height = 1100.0

pub data Photo {
  image: ImageBitmap,
  middle: Point = Point { back: 210.0, down: 460.0 },
  zoom: Int = 100,
  degrees: Int = 0,
  is_flipped: Bool = false,
}

pub var by_side = Map<Side, Photo>()

// This counts changes, since pictures can't be compared.
pub var version = 0

pub action open(side: Side, file: File) {
  queue if running

  image = await window.create_image_bitmap(file) catch _ {
    return toasts.show("That file couldn’t be read as a picture.", kind: :error)
  }

  @by_side[side] = Photo { image }
  @version += 1
}

pub fn change(side: Side, make_change: fn(edit Photo)) {
  if edit @by_side.get(side) is some(photo) { make_change(edit photo) }
  @version += 1
}

pub fn remove(side: Side) {
  @by_side.swap_remove(side)
  @version += 1
}

pub fn Photo.draw(self, pen: CanvasRenderingContext2D) {
  height = usual_height * F64(@zoom) / 100.0
  width = height * F64(@image.width) / F64(@image.height)
  pen.save()
  pen.translate(@middle.back, @middle.down)
  pen.rotate(F64(@degrees).to_radians())
  if @is_flipped { pen.scale(-1, 1) }
  pen.draw_image(@image, -width / 2.0, -height / 2.0, width, height)
  pen.restore()
}
