// Films one whole turn of the vase. A browser can only record as fast as it plays.
import browser
import icons { Icon }
import widgets/toasts
import ./design { Design }
import ./kiln { Kiln }
import ./scene
import ./surface { Surface }
import ./turntable { Turntable, seconds_between }
import ./vase { Vase }
import ./viewing
import ./workshop

const film_size = 800.0
const speed = 1.6

// The film is of the design as it was at the start.
data Subject { design: Design, vase: Vase, shows_faces: Bool }

var percent_filmed = 0
var is_canceled = false

pub view FilmButton() {
  if film.running {
    <button on.click={@is_canceled = true}>"Cancel filming"</button>
    <progress aria-label="Filming" max="100" value={@percent_filmed}></progress>
    <small class="muted">"Keep this page in view."</small>
  } else {
    <button on.click={film()}><Icon name={icons.video}/>"Film a turn"</button>
  }
}

action film() {
  skip if running

  if not window.supports("MediaRecorder") {
    return toasts.show("This browser can’t record a film.", kind: :error)
  }

  canvas = document.create_element("canvas")
  picture = surface.sized(canvas, film_size, film_size, 1.0)
  subject = Subject {
    design: workshop.design,
    vase: workshop.vase,
    shows_faces: viewing.shows_faces,
  }

  (kiln, start) = (Kiln(), Turntable(true))

  // Recording starts with whatever is on the canvas.
  draw_frame(picture, kiln, subject, start)
  recorder = MediaRecorder(canvas.capture_stream(30), video_bits_per_second: 4_000_000)
  recorder.start()
  @is_canceled = false
  await play_one_turn(picture, kiln, subject, start)
  recorder.stop()
  if @is_canceled { return }
  recording = (await recorder.next_dataavailable()).data
  name = if recording.type.starts_with("video/mp4") { "vase.mp4" } else { "vase.webm" }
  Files.download(File([recording], name, type: recording.type))
}

fn play_one_turn(picture: Surface, kiln: Kiln, subject: Subject, start: Turntable) {
  @percent_filmed = 0
  var wheel = start, last_frame = await Window.next_frame()
  while not @is_canceled {
    draw_frame(picture, kiln, subject, wheel)
    (now, before) = (await Window.next_frame(), wheel.angle)
    wheel.advance(seconds_between(last_frame, now) * speed)
    if wheel.angle < before { return }
    @percent_filmed = (wheel.angle / 3.6).to_int_clamped(0, 100)
    last_frame = now
  }
}

fn draw_frame(picture: Surface, kiln: Kiln, subject: Subject, wheel: Turntable) {
  Subject { design, vase, shows_faces } = subject
  scene.draw_fired(picture, kiln, design, vase, wheel, shows_faces)
  scene.draw_name(picture, design, wheel)
}
