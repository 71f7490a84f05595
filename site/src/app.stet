// A vase whose outline shows one pair of faces, and then another as it turns.
import ./stage { Stage }

view Page() {
  <main class="studio">
    <header>
      <hgroup>
        <h1>"A Vase Between Faces"</h1>
        <p>"Shape two profiles. The vase shows one pair, then the other as it turns."</p>
      </hgroup>
    </header>
    <div class="display">
      <Stage/>
    </div>
  </main>
}
