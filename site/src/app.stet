// A vase whose outline shows one pair of faces, and then another as it turns.
import site
import widgets/shortcuts
import ./bench { Bench }
import ./checks { Checks }
import ./history
import ./notices { Notices }
import ./slices_panel { Printout }
import ./stage { Stage }
import ./toolbar { Toolbar }
import ./viewing

// The kiln shades every pixel of every frame, and as JavaScript it can't keep up.
const config = site.Config { base: "./", wasm: ["site/src/kiln"] }

type Shortcut = undo | redo

const commands = [
  shortcuts.Command { id: Shortcut.undo, label: "Undo", keys: "mod+z" },
  shortcuts.Command { id: Shortcut.redo, label: "Redo", keys: "mod+shift+z" },
]

view Page() {
  var listener = shortcuts.Listener()

  fn press(event: KeyEvent) {
    match @listener.press(event, commands) {
      some(:undo) => history.step_back()
      some(:redo) => history.step_forward()
      none => {}
    }
  }

  <main class="studio" on.keydown={press(event)}>
    <header>
      <hgroup>
        <h1>"A Vase Between Faces"</h1>
        <p>"Shape two profiles. The vase shows one pair, then the other as it turns."</p>
      </hgroup>
      <Toolbar/>
    </header>
    <div class="display">
      <Stage/>
      <Checks/>
    </div>
    <Bench/>
    if viewing.step == :slices { <Printout/> }
    <Notices/>
  </main>
}
