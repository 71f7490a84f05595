// A vase whose outline shows one pair of faces, and then another as it turns.
import site
import ./stage { Stage }

// The kiln shades every pixel of every frame, and as JavaScript it can't keep up.
const config = site.Config { base: "./", wasm: ["site/src/kiln"] }

view Page() {
  <main class="studio">
    <header>
      <hgroup>
        <h1>"A Vase Between Faces"</h1>
        <p>"Shape two profiles. The vase shows one pair, then the other as it turns."</p>
      </hgroup>
    </header>
    <div class="display">
      <Stage/>
    </div>
  </main>
}
