// The outlines to cut from cardboard, and how to stack them.
import icons { Icon }
import extra/zoomable { Zoomable }
import ./cutting_file { svg_of }
import ./layers { max_thickness, min_thickness }
import ./lengths { exact_mm_text, mm_text }
import ./lips { advised_thickness, enough_slices }
import ./sheet_view { SheetView }
import ./sheets { Paper }
import ./slices { dowel_radius }
import ./slider { Slider }
import ./viewing
import ./workshop

pub view SlicesPanel() {
  var sheet_number = 1

  <div class="slices-panel">
    <section class="sliders">
      <Slider
        label="Cardboard thickness"
        amount={workshop.design.thickness}
        low={min_thickness}
        high={max_thickness}
        step={100}
        reading={exact_mm_text(workshop.design.thickness)}
        on.slide={workshop.adjust("thickness", it => it.thickness = value)}
      />
      <Slider
        label="Stack up to slice"
        amount={viewing.stacked}
        low={1}
        high={workshop.slices.size}
        reading="{viewing.stacked}"
        on.slide={
          viewing.stack_up_to(value)
          @sheet_number = workshop.placements[value - 1].sheet
        }
      />
    </section>
    <Preview number={min(@sheet_number, workshop.sheets.size)} on.turn={@sheet_number = value}/>
    <div class="sections">
      <Outlines/>
      <Instructions/>
    </div>
  </div>
}

view Preview(number: Int, on.turn: Int) {
  live count = workshop.sheets.size

  <div class="preview">
    <Zoomable
      class="paper"
      label="Sheets"
      index={number - 1}
      count={@count}
      on.swipe={on.turn(value + 1)}
    >
      if workshop.sheets.get(number - 1) is some(sheet) {
        <SheetView sheet={sheet} chosen={viewing.stacked}/>
      }
    </Zoomable>
    <button
      class="ghost icon"
      aria-label="Previous sheet"
      disabled={number == 1}
      on.click={on.turn(number - 1)}
    >
      <Icon name={icons.chevron_left}/>
    </button>
    <span id="sheet-number">"Sheet {number} of {@count}"</span>
    <button
      class="ghost icon"
      aria-label="Next sheet"
      disabled={number == @count}
      on.click={on.turn(number + 1)}
    >
      <Icon name={icons.chevron_right}/>
    </button>
  </div>
}

view Outlines() {
  live count = workshop.slices.size

  <section>
    <h2>"Outlines"</h2>
    <p id="totals">
      "{@count} slices make a stack {mm_text(@count * workshop.design.thickness)} tall."
    </p>
    if advised_thickness(workshop.vase) is some(advice) {
      <p id="few-slices" class="alert warning" role="status">
        "With only {@count} slices, the lips may be lost. "
        "Cardboard of {mm_text(advice)} or thinner gives at least {enough_slices}."
      </p>
    }
    <div class="segmented" role="group" aria-label="Paper">
      for paper in Paper.all {
        <button
          aria-pressed={workshop.design.paper == paper}
          on.click={workshop.change(it => it.paper = paper)}
        >
          {paper.label}
        </button>
      }
    </div>
    <button class="primary" on.click={Window.print()}>
      <Icon name={icons.printer}/>"Print the sheets"
    </button>
    <button on.click={download()}><Icon name={icons.download}/>"Save as SVG"</button>
  </section>
}

fn download() {
  drawing = svg_of(workshop.sheets)
  Files.download(Files.from_bytes("vase-slices.svg", "image/svg+xml", drawing))
}

view Instructions() {
  <section>
    <h2>"To build it"</h2>
    <ol>
      <li>"Measure your cardboard with paper pasted on it, and set that thickness above."</li>
      <li>"Print at 100%, and measure the ruler."</li>
      <li>"Paste the sheets on cardboard. Cut out each slice and its hole."</li>
      <li>"Carry each arrow over the cut edge with a pencil."</li>
      <li>
        "Thread them on a {mm_text(2 * dowel_radius)} wooden dowel, with 1 at the bottom. Line up the pencil marks, and glue."
      </li>
      <li>"Cut the dowel off level with the top and the bottom."</li>
    </ol>
  </section>
}

// This takes the page's place on paper.
pub view Printout() {
  <div class="printout {workshop.design.paper.name}">
    for sheet in workshop.sheets { <SheetView sheet={sheet}/> }
  </div>
}
