import ./cutouts { Sheet, caption_x }
import ./lengths { in_mm }

// One sheet of outlines, at its true size unless a style shrinks it.
pub view SheetView(sheet: Sheet, chosen: Int? = none) {
  (width, height) = (in_mm(sheet.paper.width), in_mm(sheet.paper.height))

  <svg
    class="sheet"
    role="img"
    aria-label="Sheet {sheet.number}"
    width="{width}mm"
    height="{height}mm"
    viewBox="0 0 {width} {height}"
  >
    for cutout in sheet.cutouts {
      (x, y) = (in_mm(cutout.x), in_mm(cutout.y))
      <g class="cutout" class.chosen={chosen == cutout.number}>
        <ellipse cx={x} cy={y} rx={in_mm(cutout.ring.first)} ry={in_mm(cutout.ring.second)}/>
        <circle cx={x} cy={y} r={in_mm(cutout.hole_radius)}/>
        <path d={cutout.mark_path()}/>
        <text x={in_mm(cutout.number_x)} y={y} font-size={in_mm(cutout.number_size)}>
          "{cutout.number}"
        </text>
      </g>
    }
    <path class="ruler" d={sheet.ruler_path()}/>
    <text class="caption" x={in_mm(caption_x)} y={in_mm(sheet.footer_y())} font-size="3.5">
      {sheet.caption}
    </text>
  </svg>
}
