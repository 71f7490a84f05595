// Writes all the sheets into one SVG file, at full size. Cuts are black and markings are blue, so
// that a cutting machine can tell them apart.
import markup
import ./cutouts { Cutout, Sheet, hole_radius }

pub fn svg_of(sheets: [Sheet]) -> Text {
  (width, height) = (sheets[0].width, (sheets[0].height * F64(sheets.size)).round_to(1))
  drawing: Html = """
    <svg xmlns="http://www.w3.org/2000/svg" width="{width}mm" height="{height}mm"
      viewBox="0 0 {width} {height}" fill="none" stroke-width="0.2" font-family="sans-serif">
    {sheets.map(sheet_markup)}
    </svg>
    """
  drawing.xml()
}

fn sheet_markup(sheet: Sheet) -> Html {
  top = (sheet.height * F64(sheet.number - 1)).round_to(1)
  """
    <g transform="translate(0 {top})">
    {sheet.cutouts.map(cutout_markup)}
    <path d="{sheet.ruler}" stroke="blue"/>
    <text x="{sheet.caption_x}" y="{sheet.caption_y}" font-size="3.5" fill="blue">{sheet.caption}</text>
    </g>
    """
}

fn cutout_markup(cutout: Cutout) -> Html {
  """
    <g>
    <ellipse cx="{cutout.x}" cy="{cutout.y}" rx="{cutout.radius_x}" ry="{cutout.radius_y}" stroke="black"/>
    <circle cx="{cutout.x}" cy="{cutout.y}" r="{hole_radius}" stroke="black"/>
    <path d="{cutout.mark}" stroke="blue"/>
    <text x="{cutout.number_x}" y="{cutout.y}" font-size="{cutout.number_size}" fill="blue"
      text-anchor="middle" dominant-baseline="central">{cutout.number}</text>
    </g>
    """
}
