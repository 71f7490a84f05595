// The large picture of the vase, and the controls that turn it.
import browser
import icons { Icon }
import extra/gestures
import ./design { Side }
import ./kiln { Kiln }
import ./scene
import ./slider { Track }
import ./surface
import ./swipes { Landing }
import ./viewing
import ./workshop

const degrees_per_pixel = 0.5

pub view Stage() {
  var size = (0, 0)
  var pointers = gestures.Pointers.new()

  // Where a finger or a pen landed, for as long as it may only be scrolling the page.
  var landing: Landing? = none
  live pose = (viewing.wheel.angle, viewing.wheel.is_turning())
  live slices_shown = if viewing.step == :slices { some(viewing.stacked) } else { none }
  live subject = (@size, @pose, @slices_shown, viewing.shows_faces, workshop.design)

  task repaint {
    kiln = Kiln()
    loop {
      await next_draw()
      painted = @subject
      paint(document.element("canvas#stage"), kiln)
      await until @subject != painted
    }
  }

  fn press(event: PointerEvent) {
    @pointers.press(event)
    @landing = if event.touch or event.pen { Landing { x: event.x, y: event.y } } else { none }
  }

  fn move(event: PointerEvent) {
    if @landing is some(it) and not it.is_dragged_to(event.x, event.y) { return }
    @landing = none
    if @pointers.move(event) is some(motion) { viewing.turn_by(motion.dx * degrees_per_pixel) }
  }

  fn let_go(event: PointerEvent) {
    if @pointers.count() == 0 { return }
    @pointers.cancel(event)
    if not viewing.wheel.is_spinning { viewing.let_go() }
  }

  // The browser cancels a finger when it starts to scroll. That one never held the vase, and
  // letting go would turn the vase to a mark that's near.
  fn cancel(event: PointerEvent) {
    if @landing is none { let_go(event) } else { @pointers.cancel(event) }
  }

  <div class="stage dark">
    <canvas
      id="stage"
      role="img"
      aria-label="The vase"
      on.mount={ResizeObserver(_ => @size = (element.client_width, element.client_height))
        .observe(element)}
      on.pointerdown={press(event)}
      on.pointermove={move(event)}
      on.pointerup={let_go(event)}
      on.pointercancel={cancel(event)}
    ></canvas>
    <Views/>
    <Turning/>
  </div>
}

view Views() {
  live facing = if viewing.wheel.tilt() == 0.0 { some(viewing.wheel.nearest_side()) } else { none }

  <div class="bar views">
    for side in Side.all {
      name = workshop.design.name(side)
      <button
        class="plain"
        aria-label="Turn to {name}"
        aria-pressed={@facing == side}
        on.click={viewing.show(side)}
      >
        <span dir="auto">{name}</span>
      </button>
    }
    <button class="plain end" on.click={viewing.toggle_faces()}>
      if viewing.shows_faces {
        <Icon name={icons.eye_off}/> "Hide faces"
      } else {
        <Icon name={icons.eye}/> "Show faces"
      }
    </button>
  </div>
}

view Turning() {
  live degrees = viewing.wheel.angle.round().to_int_clamped(0, 359)

  <div class="bar turning">
    <button class="plain" on.click={viewing.toggle_spin()}>
      if viewing.wheel.is_spinning {
        <Icon name={icons.pause}/> "Pause"
      } else {
        <Icon name={icons.play}/> "Spin"
      }
    </button>
    <div class="angle">
      for mark in 0..4 { <span class="mark" style.left="{mark * 25}%"></span> }
      <Track
        aria-label="Angle"
        min="0"
        max="359"
        amount={@degrees}
        on.slide={viewing.stop_at(F64(value))}
      />
    </div>
    <span class="degrees">"{@degrees}°"</span>
  </div>
}

fn paint(canvas: HTMLCanvasElement, kiln: Kiln) {
  picture = surface.prepare(canvas) else return
  (design, vase) = (workshop.design, workshop.vase)
  (wheel, shows_faces) = (viewing.wheel, viewing.shows_faces)
  if viewing.step == :slices {
    scene.draw_cardboard(
      picture, design, vase, wheel, shows_faces, workshop.slices, viewing.stacked,
    )
  } else {
    scene.draw_fired(picture, kiln, design, vase, wheel, shows_faces)
  }
}
