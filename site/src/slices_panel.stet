// The outlines to cut from cardboard, and how to stack them.
import icons { Icon }
import extra/zoomable { Zoomable }
import ./cutting_file { svg_of }
import ./dowel { max_dowel_tenths, min_dowel_tenths }
import ./layers { max_thickness, min_thickness }
import ./lengths { exact_mm_text, mm_text }
import ./lips { advised_thickness, enough_slices }
import ./sheet_view { SheetView }
import ./sheets { Paper }
import ./slider { Slider }
import ./viewing
import ./well { Well }
import ./workshop

pub view SlicesPanel() {
  var sheet_number = 1

  <div class="slices-panel">
    <section class="sliders">
      <Slider
        label="Cardboard thickness"
        amount={workshop.design.thickness}
        low={min_thickness}
        high={max_thickness}
        step={100}
        reading={exact_mm_text(workshop.design.thickness)}
        on.slide={workshop.adjust("thickness", it => it.thickness = value)}
      />
      <Slider
        label="Dowel width"
        amount={workshop.design.dowel.width_tenths}
        low={min_dowel_tenths}
        high={max_dowel_tenths}
        reading={mm_text(2 * workshop.design.dowel.radius())}
        on.slide={workshop.adjust("dowel", it => it.dowel.width_tenths = value)}
      />
      <Slider
        label="Stack up to slice"
        amount={viewing.stacked}
        low={1}
        high={workshop.slices.size}
        reading="{viewing.stacked}"
        on.slide={
          viewing.stack_up_to(value)
          @sheet_number = workshop.placements[value - 1].sheet
        }
      />
    </section>
    <Preview number={min(@sheet_number, workshop.sheets.size)} on.turn={@sheet_number = value}/>
    <div class="sections">
      <Outlines/>
      <Instructions/>
    </div>
  </div>
}

view Preview(number: Int, on.turn: Int) {
  live count = workshop.sheets.size

  <div class="preview">
    <Zoomable
      class="paper"
      label="Sheets"
      index={number - 1}
      count={@count}
      on.swipe={on.turn(value + 1)}
    >
      if workshop.sheets.get(number - 1) is some(sheet) {
        <SheetView sheet={sheet} chosen={viewing.stacked}/>
      }
    </Zoomable>
    <button
      class="ghost icon"
      aria-label="Previous sheet"
      disabled={number == 1}
      on.click={on.turn(number - 1)}
    >
      <Icon name={icons.chevron_left}/>
    </button>
    <span id="sheet-number">"Sheet {number} of {@count}"</span>
    <button
      class="ghost icon"
      aria-label="Next sheet"
      disabled={number == @count}
      on.click={on.turn(number + 1)}
    >
      <Icon name={icons.chevron_right}/>
    </button>
  </div>
}

view Outlines() {
  live count = workshop.slices.size

  <section>
    <h2>"Outlines"</h2>
    <p id="totals">
      "{@count} slices make a stack {mm_text(@count * workshop.design.thickness)} tall."
    </p>
    if workshop.vase.plan.well is some(well) { <WellSize well={well}/> }
    if advised_thickness(workshop.vase) is some(advice) {
      <p id="few-slices" class="alert warning" role="status">
        "With only {@count} slices, the lips may be lost. "
        "Cardboard of {mm_text(advice)} or thinner gives at least {enough_slices}."
      </p>
    }
    <div class="segmented" role="group" aria-label="Paper">
      for paper in Paper.all {
        <button
          aria-pressed={workshop.design.paper == paper}
          on.click={workshop.change(it => it.paper = paper)}
        >
          {paper.label}
        </button>
      }
    </div>
    <button class="primary" on.click={Window.print()}>
      <Icon name={icons.printer}/>"Print the sheets"
    </button>
    <button on.click={download()}><Icon name={icons.download}/>"Save as SVG"</button>
  </section>
}

view WellSize(well: Well) {
  <p id="well">
    "Slices {well.slices_below + 1} to {well.top_slice} make a well {mm_text(2 * well.radius())} wide and {mm_text(well.depth())} deep. "
    "Cut the dowel to {mm_text(well.floor())}."
    if well.tube_showing() is some(showing) {
      " The tube stands {mm_text(showing)} above the top slice."
    }
  </p>
}

fn download() {
  drawing = svg_of(workshop.sheets)
  Files.download(Files.from_bytes("vase-slices.svg", "image/svg+xml", drawing))
}

view Instructions() {
  threading = "on a wooden dowel {mm_text(2 * workshop.design.dowel.radius())} wide, with 1 at the bottom. Line up the pencil marks, and glue."

  <section>
    <h2>"To build it"</h2>
    <ol>
      <li>"Measure your cardboard with paper pasted on it, and set that thickness above."</li>
      <li>"Print at 100%, and measure the ruler."</li>
      <li>"Paste the sheets on cardboard. Cut out each slice and its hole."</li>
      <li>"Carry each arrow over the cut edge with a pencil."</li>
      if workshop.vase.plan.well is some(well) {
        <li>"Thread slices 1 to {well.slices_below} {threading}"</li>
        <li>
          "Cut the dowel off level with the top of slice {well.slices_below}, and with the bottom."
        </li>
        <li>
          "Stand the tube on slice {well.slices_below}. Line up slices {well.slices_below + 1} to {well.top_slice} around it by their marks, and glue them to the stack. "
          "Don’t glue the tube in."
        </li>
        if well.is_tube_easy_to_grip() {
          <li>"Lift the tube out to fill it."</li>
        } else {
          <li>"Tape a loop of thread to the tube, and lift it out by that to fill it."</li>
        }
      } else {
        <li>"Thread them {threading}"</li>
        <li>"Cut the dowel off level with the top and the bottom."</li>
      }
    </ol>
  </section>
}

// This takes the page's place on paper.
pub view Printout() {
  <div class="printout {workshop.design.paper.name}">
    for sheet in workshop.sheets { <SheetView sheet={sheet}/> }
  </div>
}
