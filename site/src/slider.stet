import ./workshop

// A slider for a part of the design. Letting go of it ends a step of Undo.
pub view Slider(
  label: Str,
  amount: Int,
  low: Int,
  high: Int,
  reading: Str,
  on.slide: Int,
  step: Int = 1,
) {
  <label class="slider">
    <span>{label}</span>
    <input
      type="range"
      aria-label={label}
      aria-valuetext={reading}
      min={low}
      max={high}
      step={step}
      value={amount}
      on.input={on.slide(value)}
      on.change={workshop.end_gesture()}
    />
    <span class="reading muted">{reading}</span>
  </label>
}
