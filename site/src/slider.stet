import browser
import ./finger { Finger, Happening }
import ./history
import ./swipes { Landing }

// A slider for a part of the design. Letting go of it ends a step of Undo.
pub view Slider(
  label: Str,
  amount: Int,
  low: Int,
  high: Int,
  reading: Str,
  on.slide: Int,
  step: Int = 1,
) {
  <label class="slider">
    <span>{label}</span>
    <Track
      aria-label={label}
      aria-valuetext={reading}
      min={low}
      max={high}
      step={step}
      amount={amount}
      on.slide={on.slide(value)}
      on.let_go={history.end_gesture()}
    />
    <span class="reading muted">{reading}</span>
  </label>
}

// The browser's own slider, but one that a finger can scroll past. `Finger` decides what it does.
pub view Track(amount: Int, on.slide: Int, on.let_go, ...input) {
  var finger = Finger.free

  fn hear(happening: Happening, handle: EventHandle) {
    (next, response) = @finger.after(happening)
    @finger = next
    match response {
      :nothing => {}
      :hold => put_knob_back(handle, amount)
      :set(wanted) => on.slide(wanted)
      :let_go => on.let_go()
    }
  }

  <input
    type="range"
    ...
    value={amount}
    on.touchstart={if landing_of(event.handle) is some(lands) { hear(lands, event.handle) }}
    on.input={hear(:knob_jumps(value), event.handle)}
    on.pointermove={hear(:moves_to(event.client_x, event.client_y), event.handle)}
    on.pointerup={hear(:lifts, event.handle)}
    on.touchend={hear(:touch_ends, event.handle)}
    on.touchcancel={hear(:touch_ends, event.handle)}
    on.change={hear(:knob_is_dropped, event.handle)}
  />
}

fn landing_of(handle: EventHandle) -> Happening? {
  event = try browser.event_of(handle)?.as<TouchEvent>()
  touch = event.changed_touches[0]

  // A touch can't be canceled if it lands while the page is still coasting.
  :lands(Landing { x: touch.client_x, y: touch.client_y }, stops_coasting: not event.cancelable)
}

fn put_knob_back(handle: EventHandle, amount: Int) {
  if browser.event_of(handle)?.target?.as<HTMLInputElement>() is some(input) {
    input.value = "{amount}"
  }
}
