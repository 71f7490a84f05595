// Decides when a slider holds a setting back, sets it or lets go. The browser's own slider jumps to
// a finger as it lands, even one that goes on to scroll, so that setting is held until the finger
// lifts or goes sideways.
import ./swipes { Landing }

// Once the page scrolls, pointer events stop, and only touch events go on. So a finger that scrolls
// never moves or lifts, and the next that's heard of it is that its touch ends.
pub type Happening =
  | lands(Landing, stops_coasting: Bool)
  | knob_jumps(Int)
  | moves_to(x: F64, y: F64)
  | lifts
  | touch_ends
  | knob_is_dropped

pub type Response = nothing | hold | set(Int) | let_go

// A slider is free under a mouse, a key or a finger that has tapped or dragged. `held` is what an
// undecided finger would set if it did.
pub type Finger = free | undecided(Landing, stops_coasting: Bool, held: Int?)

// Gives the finger's next state, and what the slider should do.
pub fn Finger.after(self, happening: Happening) -> (Finger, Response) {
  match (self, happening) {
    (_, :lands(landing, stops_coasting)) => (:undecided(landing, stops_coasting, none), :nothing)
    (_, :knob_is_dropped) => (self, :let_go)
    (:free, :knob_jumps(wanted)) => (:free, :set(wanted))
    (:free, :touch_ends) => (:free, :let_go)
    (:undecided(landing, stops_coasting, _), :knob_jumps(wanted)) =>
      (:undecided(landing, stops_coasting, wanted), :hold)
    (:undecided(landing, _, held), :moves_to(x, y)) if landing.is_dragged_to(x, y) => release(held)

    // A tap that stops a coasting page isn't meant for the slider.
    (:undecided(_, false, held), :lifts) => release(held)

    // It set nothing, so it mustn't end another control's step of Undo.
    (:undecided(_, _, _), :touch_ends) => (:free, :nothing)
    (_, :moves_to(_, _) | :lifts) => (self, :nothing)
  }
}

fn release(held: Int?) -> (Finger, Response) {
  (:free, if held is some(wanted) { :set(wanted) } else { :nothing })
}
