// The controls for the vase as a whole.
import ./balance { steady_degrees }
import ./glaze { Glaze, color_of }
import ./holes { min_wall }
import ./keepsake { Keepsake }
import ./lengths { mm_text }
import ./measures { greatest_width }
import ./outline { max_height_mm, max_spacing, min_height_mm, min_neck_width }
import ./slider { Slider }
import ./well { max_tube_length_mm, max_tube_width_mm, min_tube_length_mm, min_tube_width_mm }
import ./workshop

pub view VasePanel() {
  <div class="sections">
    <section>
      <h2>"Glaze"</h2>
      <div class="glazes" role="group" aria-label="Glaze">
        for glaze in Glaze.all { <Swatch glaze={glaze}/> }
      </div>
    </section>
    <Dimensions/>
    <Flower/>
    <Keepsake/>
  </div>
}

view Swatch(glaze: Glaze) {
  (even, thick) = (color_of(glaze.even), color_of(glaze.thick))

  <button
    class="plain swatch"
    aria-pressed={workshop.design.glaze == glaze}
    on.click={workshop.change(it => it.glaze = glaze)}
  >
    <svg viewBox="0 0 40 40" aria-hidden="true">
      <rect width="40" height="40" fill="rgb({even.red} {even.green} {even.blue})"/>
      <path
        d="M0 0 H40 V11 q-4 0 -4 5 t-5 0 t-5 4 t-5 -3 t-5 -2 t-5 2 t-5 -1 t-6 -4 Z"
        fill="rgb({thick.red} {thick.green} {thick.blue})"
      />
    </svg>
    {glaze.label}
  </button>
}

view Dimensions() {
  live proportions = workshop.design.proportions

  <section>
    <h2>"Size"</h2>
    <Slider
      label="Height"
      amount={@proportions.height_mm}
      low={min_height_mm}
      high={max_height_mm}
      reading="{@proportions.height_mm} mm"
      on.slide={workshop.adjust("height", it => it.proportions.height_mm = value)}
    />
    <Slider
      label="Space between faces"
      amount={@proportions.spacing}
      low={0}
      high={max_spacing}
      reading="{@proportions.spacing}%"
      on.slide={workshop.adjust("spacing", it => it.proportions.spacing = value)}
    />
    <p id="size">
      "The vase is {@proportions.height_mm} mm tall and {mm_text(greatest_width(workshop.vase))} wide."
    </p>
    <p class="muted">
      "If the noses would leave a neck under {mm_text(min_neck_width)}, the faces move apart and keep their shape. "
      "If the vase or its cardboard stack couldn’t lean {steady_degrees}°, its foot is made wider."
    </p>
  </section>
}

view Flower() {
  live tube = workshop.design.tube

  <section>
    <h2>"Flower"</h2>
    <label>
      <input
        type="checkbox"
        role="switch"
        checked={workshop.design.holds_flower}
        on.change={workshop.change(it => it.holds_flower = checked)}
      />
      "Hold a flower"
    </label>
    if workshop.design.holds_flower {
      <Slider
        label="Tube width"
        amount={@tube.width_mm}
        low={min_tube_width_mm}
        high={max_tube_width_mm}
        reading="{@tube.width_mm} mm"
        on.slide={workshop.adjust("tube width", it => it.tube.width_mm = value)}
      />
      <Slider
        label="Tube length"
        amount={@tube.length_mm}
        low={min_tube_length_mm}
        high={max_tube_length_mm}
        reading="{@tube.length_mm} mm"
        on.slide={workshop.adjust("tube length", it => it.tube.length_mm = value)}
      />
      <p class="muted">
        "A glass test tube holds the water. Measure its width on the outside. "
        "The faces move apart if its hole would have under {mm_text(min_wall)} of cardboard round it. "
        "The foot allows for a full tube, but not for the flower."
      </p>
    }
  </section>
}
