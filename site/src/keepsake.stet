// A picture to keep, which shows the vase at two of its marks.
import browser
import icons { Icon }
import widgets/toasts
import ./film { FilmButton }
import ./kiln { Kiln }
import ./scene
import ./surface { Surface }
import ./turntable { Turntable }
import ./viewing
import ./workshop

const saved_height = 1200.0

pub view Keepsake() {
  var shown_width = 0
  live subject = (@shown_width, workshop.design, viewing.shows_faces)

  task repaint {
    kiln = Kiln()
    loop {
      await next_draw()
      painted = @subject
      if surface.prepare(document.element("canvas#keepsake")) is some(card) {
        draw_card(card, kiln)
      }

      await until @subject != painted
    }
  }

  <section>
    <h2>"Keepsake"</h2>
    <div class="keepsake">
      <canvas
        id="keepsake"
        role="img"
        aria-label="The vase between each pair of faces"
        on.mount={ResizeObserver(_ => @shown_width = element.client_width).observe(element)}
      ></canvas>
      <div class="buttons">
        <button class="primary" on.click={await save_picture()}>
          <Icon name={icons.image}/>"Save picture"
        </button>
        <FilmButton/>
      </div>
    </div>
  </section>
}

fn save_picture() {
  canvas = document.create_element("canvas")
  draw_card(surface.sized(canvas, 2.0 * saved_height, saved_height, 1.0), Kiln())
  if await canvas.blob("image/png") is some(picture) {
    Files.download(File([picture], "vase.png", type: "image/png"))
  } else {
    toasts.show("This browser couldn’t make the picture.", kind: :error)
  }
}

fn draw_card(card: Surface, kiln: Kiln) {
  half = Surface { ..card, width: card.width / 2.0 }
  for mark in 0..2 {
    var wheel = Turntable(false)
    wheel.stop_at(90.0 * F64(mark))
    card.pen.save()
    card.pen.translate(F64(mark) * half.width, 0)
    card.pen.begin_path()
    card.pen.rect(0, 0, half.width, half.height)
    card.pen.clip()
    scene.draw_fired(half, kiln, workshop.design, workshop.vase, wheel, viewing.shows_faces)
    scene.draw_name(half, workshop.design, wheel)
    card.pen.restore()
  }
}
