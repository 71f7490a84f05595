// Writes all the sheets into one SVG file, at full size. Cuts are black and markings are blue, so
// that a cutting machine can tell them apart.
import markup
import ./cutouts { Cutout, Sheet, caption_x }
import ./lengths { in_mm }

pub fn svg_of(sheets: [Sheet]) -> Text {
  paper = sheets[0].paper
  (width, height) = (in_mm(paper.width), in_mm(paper.height * sheets.size))
  drawing: Html = """
    <svg xmlns="http://www.w3.org/2000/svg" width="{width}mm" height="{height}mm"
      viewBox="0 0 {width} {height}" fill="none" stroke-width="0.2" font-family="sans-serif">
    {sheets.map(sheet_markup)}
    </svg>
    """
  drawing.xml()
}

fn sheet_markup(sheet: Sheet) -> Html {
  top = in_mm(sheet.paper.height * (sheet.number - 1))
  """
    <g transform="translate(0 {top})">
    {sheet.cutouts.map(cutout_markup)}
    <path d="{sheet.ruler_path()}" stroke="blue"/>
    <text x="{in_mm(caption_x)}" y="{in_mm(sheet.footer_y())}"
      font-size="3.5" fill="blue">{sheet.caption}</text>
    </g>
    """
}

fn cutout_markup(cutout: Cutout) -> Html {
  (x, y) = (in_mm(cutout.x), in_mm(cutout.y))
  """
    <g>
    <ellipse cx="{x}" cy="{y}" rx="{in_mm(cutout.ring.first)}" ry="{in_mm(cutout.ring.second)}"
      stroke="black"/>
    <circle cx="{x}" cy="{y}" r="{in_mm(cutout.hole_radius)}" stroke="black"/>
    <path d="{cutout.mark_path()}" stroke="blue"/>
    <text x="{in_mm(cutout.number_x)}" y="{y}" font-size="{in_mm(cutout.number_size)}"
      fill="blue" text-anchor="middle" dominant-baseline="central">{cutout.number}</text>
    </g>
    """
}
