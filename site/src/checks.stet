// Reports on the neck and the foot, and says what was done to make them sound.
import icons { Icon }
import ./design { Side }
import ./lengths { mm_text }
import ./measures { foot_widening, neck_width, tipping_degrees }
import ./workshop

pub view Checks() {
  live moved = Side.all.filter(side => side.shift_in(workshop.vase) > 0)
  live widening = foot_widening(workshop.vase)

  <div class="checks">
    <Check id="neck" heading="Solid neck" was_mended={not @moved.is_empty()}>
      "{mm_text(neck_width(workshop.vase))} across at its narrowest."
      for side in @moved {
        " {workshop.design.pair_name(side)} moved {mm_text(2 * side.shift_in(workshop.vase))} apart."
      }
    </Check>
    <Check id="foot" heading="Steady foot" was_mended={@widening > 0}>
      "It can lean {tipping_degrees(workshop.vase)}° without toppling."
      if @widening > 0 { " The foot was made {mm_text(@widening)} wider." }
    </Check>
  </div>
}

view Check(heading: Str, was_mended: Bool, children: view(), ...div) {
  <div class="check" class.mended={was_mended} ...>
    <span class="sign">
      <Icon name={if was_mended { icons.move_horizontal } else { icons.check }}/>
    </span>
    <strong>{heading}</strong>
    <p class="muted">children()</p>
  </div>
}
