// The controls for one person's face.
import ./cameo { Cameo }
import ./design { Side, max_name_bytes }
import ./face { Dial, Feature, max_setting }
import ./history
import ./photo_controls { PhotoDials }
import ./portrait { Portrait }
import ./presets { Preset }
import ./slider { Slider }
import ./viewing
import ./workshop

pub view FacePanel(side: Side) {
  <div class="face-panel">
    <div class="start">
      <label>
        "Name"
        <input
          maxlength="24"
          autocomplete="off"
          placeholder="Whose face is this?"
          value={workshop.design.person(side).name}
          on.input={workshop.adjust(
            "name",
            it => it.person(side).name = value.first_bytes(max_name_bytes),
          )}
          on.change={history.end_gesture()}
        />
      </label>
      <div class="presets" role="group" aria-label="Faces to start from">
        for preset in Preset.all { <PresetButton side={side} preset={preset}/> }
      </div>
    </div>
    <Portrait side={side}/>
    <div class="dials">
      <PhotoDials side={side}/>
      for feature in Feature.all {
        <div role="group" aria-label={feature.label}>
          <h2>{feature.label}</h2>
          for dial in Dial.all.filter(dial => dial.feature == feature) {
            <DialSlider side={side} dial={dial}/>
          }
        </div>
      }
    </div>
  </div>
}

view DialSlider(side: Side, dial: Dial) {
  live setting: Int = workshop.design.person(side).face.setting(dial)

  <Slider
    label={dial.label}
    amount={@setting}
    low={-max_setting}
    high={max_setting}
    reading={if @setting > 0 { "+{@setting}" } else { "{@setting}" }}
    on.slide={
      workshop.adjust(dial.name, it => it.person(side).face.set(dial, value))
      viewing.show(side)
    }
  />
}

view PresetButton(side: Side, preset: Preset) {
  <button
    class="plain preset"
    aria-pressed={workshop.design.person(side).face == preset.face()}
    on.click={
      workshop.change(it => it.person(side).face = preset.face())
      viewing.show(side)
    }
  >
    <Cameo face={preset.face()}/>
    {preset.label}
  </button>
}
