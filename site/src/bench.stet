// The controls beside the vase, which have a tab for each step of the work.
import widgets/tabs
import ./design { Side }
import ./face_panel { FacePanel }
import ./slices_panel { SlicesPanel }
import ./vase_panel { VasePanel }
import ./viewing { Step }
import ./workshop

const steps = [Step.face(:first), Step.face(:second), Step.vase, Step.slices]

pub view Bench() {
  <div class="bench">
    <tabs.Tabs
      id="steps"
      aria-label="Steps"
      items={steps}
      selected={viewing.step}
      on.select={viewing.open(value)}
    >
      view label(step) {
        match step {
          :face(side) => <span dir="auto">{workshop.design.name(side)}</span>
          :vase => "Vase"
          :slices => "Slices"
        }
      }
    </tabs.Tabs>
    <tabs.Panel id="steps">
      match viewing.step {
        :face(side) => <FacePanel key={side} side={side}/>
        :vase => <VasePanel/>
        :slices => <SlicesPanel/>
      }
    </tabs.Panel>
  </div>
}
