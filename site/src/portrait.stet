// One person's silhouette, with dots to drag.
import browser
import math { tau }
import ./design { Side }
import ./face { Face }
import ./grips { Grip, grip_near }
import ./head
import ./photo_controls { PhotoButton }
import ./history
import ./photos
import ./profile { Point }
import ./surface
import ./viewing
import ./workshop

// The portrait shows this much, in the units of a face's frame. portrait.css has the same shape.
const width = 600.0
const height = 1060.0
const corner = Point { back: -90.0, down: -70.0 }

const reach_pixels = 22.0
const nudge_units = 4.0

// A drag holds a grip, or else the photo. `offset` runs from the pointer to what's held, so that it
// doesn't jump when it's taken.
data Drag { pointer: Int, grip: Grip?, offset: Point }

pub view Portrait(side: Side) {
  var shown_width = 0
  var drag: Drag? = none
  var hovered: Grip? = none
  live face = workshop.design.person(side).face

  task repaint {
    restart on @shown_width, @face, @hovered, photos.version

    await next_draw()
    paint(document.element("canvas#portrait"), side, @hovered)
  }

  fn press(event: PointerEvent) {
    if event.button != 0 or @drag is not none { return }
    @hovered = grip_under(event, @face)
    place = @hovered?.place_on(@face) else photos.by_side.get(side)?.middle else return
    point = point_of(event)
    offset = Point { back: place.back - point.back, down: place.down - point.down }
    @drag = Drag { pointer: event.id, grip: @hovered, offset }
    viewing.show(side)
  }

  fn move(event: PointerEvent) {
    Drag { pointer, grip, offset } = @drag else {
      @hovered = grip_under(event, @face)
      return
    }

    if event.id != pointer { return }
    point = point_of(event)
    target = Point { back: point.back + offset.back, down: point.down + offset.down }
    if grip?.pulled_to(@face, target) is some(pulled) {
      workshop.adjust("portrait", it => it.person(side).face = pulled)
    } else {
      photos.change(side, it => it.middle = target)
    }
  }

  fn let_go(event: PointerEvent) {
    if @drag?.pointer != event.id { return }
    @drag = none
    history.end_gesture()
  }

  fn nudge_photo(event: KeyEvent) {
    if event.ctrl or event.alt or event.meta { return }
    (back, down) = match event.key {
      "ArrowLeft" => (-1.0, 0.0)
      "ArrowRight" => (1.0, 0.0)
      "ArrowUp" => (0.0, -1.0)
      "ArrowDown" => (0.0, 1.0)
      else => return
    }

    event.prevent_default()
    units = if event.shift { 10.0 * nudge_units } else { nudge_units }
    photos.change(side, it => {
      it.middle.back += back * units
      it.middle.down += down * units
    })
  }

  <div class="portrait">
    <canvas
      id="portrait"
      role="img"
      aria-label="The silhouette of {workshop.design.name(side)}"
      class.gripping={@hovered is not none}
      tabindex={if photos.by_side.has(side) { some(0) } else { none }}
      on.keydown={nudge_photo(event)}
      on.mount={ResizeObserver(_ => @shown_width = element.client_width).observe(element)}
      on.pointerdown={press(event)}
      on.pointermove={move(event)}
      on.pointerup={let_go(event)}
      on.pointercancel={let_go(event)}
      on.pointerleave={@hovered = none}
    ></canvas>
    <small class="muted">"Drag the dots, or use the dials."</small>
    <PhotoButton side={side}/>
  </div>
}

fn point_of(event: PointerEvent) -> Point {
  unit = width / event.width
  Point { back: corner.back + event.x * unit, down: corner.down + event.y * unit }
}

fn grip_under(event: PointerEvent, face: Face) -> Grip? {
  grip_near(face, point_of(event), reach_pixels * width / event.width)
}

fn paint(canvas: HTMLCanvasElement, side: Side, hovered: Grip?) {
  picture = surface.prepare(canvas) else return
  (pen, face) = (picture.pen, workshop.design.person(side).face)
  pen.scale(picture.width / width, picture.height / height)
  pen.translate(-corner.back, -corner.down)
  if photos.by_side.get(side) is some(photo) {
    photo.draw(pen)
    head.draw_outline(pen, face)
  } else {
    head.draw_silhouette(pen, face)
  }

  for grip in Grip.all { draw_grip(pen, grip.place_on(face), grip == hovered) }
}

fn draw_grip(pen: CanvasRenderingContext2D, place: Point, is_hovered: Bool) {
  pen.begin_path()
  pen.arc(place.back, place.down, if is_hovered { 17 } else { 10 }, 0, tau)
  pen.fill_style = "#d9622b"
  pen.fill()
  pen.line_width = 4
  pen.stroke_style = "white"
  pen.stroke()
}
