import ./cutouts { Sheet, hole_radius }

// One sheet of outlines, at its true size unless a style shrinks it.
pub view SheetView(sheet: Sheet, chosen: Int? = none) {
  <svg
    class="sheet"
    role="img"
    aria-label="Sheet {sheet.number}"
    width="{sheet.width}mm"
    height="{sheet.height}mm"
    viewBox="0 0 {sheet.width} {sheet.height}"
  >
    for cutout in sheet.cutouts {
      <g class="cutout" class.chosen={chosen == cutout.number}>
        <ellipse cx={cutout.x} cy={cutout.y} rx={cutout.radius_x} ry={cutout.radius_y}/>
        <circle cx={cutout.x} cy={cutout.y} r={hole_radius}/>
        <path d={cutout.mark}/>
        <text x={cutout.number_x} y={cutout.y} font-size={cutout.number_size}>
          "{cutout.number}"
        </text>
      </g>
    }
    <path class="ruler" d={sheet.ruler}/>
    <text class="caption" x={sheet.caption_x} y={sheet.caption_y} font-size="3.5">
      {sheet.caption}
    </text>
  </svg>
}
