import browser
import ./history
import ./swipes { is_drag }

// A slider for a part of the design. Letting go of it ends a step of Undo.
pub view Slider(
  label: Str,
  amount: Int,
  low: Int,
  high: Int,
  reading: Str,
  on.slide: Int,
  step: Int = 1,
) {
  <label class="slider">
    <span>{label}</span>
    <Track
      aria-label={label}
      aria-valuetext={reading}
      min={low}
      max={high}
      step={step}
      amount={amount}
      on.slide={on.slide(value)}
      on.let_go={history.end_gesture()}
    />
    <span class="reading muted">{reading}</span>
  </label>
}

// A finger that hasn't yet tapped or dragged. `amount` is what it would set if it did.
data Landing { x: F64, y: F64, stops_scrolling: Bool, amount: Int? = none }

// The browser's own slider jumps to a finger as it lands, even one that goes on to scroll. This one
// waits until the finger lifts or goes sideways. Once the page scrolls, it hears of neither, since
// pointer events stop and only touch events go on.
pub view Track(amount: Int, on.slide: Int, on.let_go, ...input) {
  var landing: Landing? = none

  fn land(handle: EventHandle) {
    event = browser.event_of(handle)?.as<TouchEvent>() else return
    finger = event.changed_touches[0]

    // A touch can't be canceled if it lands while the page is still coasting.
    @landing = Landing {
      x: finger.client_x,
      y: finger.client_y,
      stops_scrolling: not event.cancelable,
    }
  }

  fn slide_or_hold(wanted: Int, handle: EventHandle) {
    edit held = @landing else return on.slide(wanted)
    held.amount = wanted

    // The knob has already jumped.
    if browser.event_of(handle)?.target?.as<HTMLInputElement>() is some(input) {
      input.value = "{amount}"
    }
  }

  fn follow_finger() {
    held = @landing.take()?.amount else return
    on.slide(held)
  }

  fn lift() {
    has_slid = @landing.take() is none
    if has_slid { on.let_go() }
  }

  <input
    type="range"
    ...
    value={amount}
    on.input={slide_or_hold(value, event.handle)}
    on.change={on.let_go()}
    on.touchstart={land(event.handle)}
    on.pointermove={
      if @landing is some(it) and is_drag(event.client_x - it.x, event.client_y - it.y) {
        follow_finger()
      }
    }
    on.pointerup={if @landing is some(it) and not it.stops_scrolling { follow_finger() }}
    on.touchend={lift()}
    on.touchcancel={lift()}
  />
}
