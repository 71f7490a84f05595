// How the vase is being looked at. None of this is part of the design.
import ./design { Side }
import ./turntable { Turntable, seconds_between }
import ./workshop

pub type Step = face(Side) | vase | slices

pub var step = Step.face(:first)
pub var wheel = Turntable(not prefers_stillness())
pub var shows_faces = true

// How many slices are on the dowel, if not all of them.
var stack_limit: Int? = none

pub live stacked = min(@stack_limit else workshop.slices.size, workshop.slices.size)

fn prefers_stillness() -> Bool { Window.matches_media("(prefers-reduced-motion: reduce)") }

task turn {
  run while not @wheel.is_stopped()

  var last_frame = await Window.next_frame()
  loop {
    now = await Window.next_frame()
    @wheel.advance(seconds_between(last_frame, now))
    last_frame = now
  }
}

pub fn open(chosen: Step) {
  @step = chosen
  match chosen {
    :face(side) => show(side)
    :vase | :slices => if not prefers_stillness() and not @wheel.is_spinning { @wheel.spin() }
  }
}

pub fn show(side: Side) {
  @wheel.show(side)
  if prefers_stillness() { @wheel.skip_glide() }
}

pub fn stop_at(angle: F64) { @wheel.stop_at(angle) }

pub fn turn_by(degrees: F64) { @wheel.stop_at(@wheel.angle + degrees) }

pub fn let_go() {
  @wheel.let_go()
  if prefers_stillness() { @wheel.skip_glide() }
}

pub fn toggle_spin() {
  if @wheel.is_spinning { @wheel.stop_at(@wheel.angle) } else { @wheel.spin() }
}

pub fn toggle_faces() { @shows_faces = not @shows_faces }

pub fn stack_up_to(count: Int) {
  @stack_limit = if count < workshop.slices.size { count } else { none }
}
