// What's drawn on a sheet, in microns from its top left corner.
import ./balance { cardboard_stands }
import ./dowel { usual_dowel_radius }
import ./holes { has_wall }
import ./lengths { exact_mm_text, in_mm, mm }
import ./ring { Ring, is_solid }
import ./sheets {
  Paper, Placement, fills_sheets_in_order, margin, on_sheet, sheet_count, up_to_sheet,
}
import ./slices { hole_width_at, is_markable, slices_of }
import ./vase { Vase }

// The mark and the number are level with the hole, which is at `x` and `y`.
pub data Cutout {
  key number: Int,
  x: Int,
  y: Int,
  ring: Ring,
  hole_radius: Int,
  mark_start_x: Int,
  mark_tip_x: Int,
  number_x: Int,
  number_size: Int,
}

pub data Sheet { key number: Int, paper: Paper, cutouts: List<Cutout>, caption: Text }

pub fn sheets_of(placed: [Placement], paper: Paper) -> List<Sheet> {
  claim never panics
  claim result.size == sheet_count(placed)
  claim every i, sheet in result { sheet.number == i + 1 and sheet.paper == paper }

  // Each sheet has the slices that were placed on it, and no others.
  claim every sheet in result {
    sheet.cutouts == on_sheet(placed, sheet.number).map(cutout_of)
  }

  // So, read from the first sheet to the last, every slice comes once, in order.
  claim if fills_sheets_in_order(placed) { all_cutouts(result) == placed.map(cutout_of) }

  count = sheet_count(placed)
  drawn = List.filled_by(count, i => Sheet {
    number: i + 1,
    paper,
    cutouts: placed.filter(it => it.sheet == i + 1).map(cutout_of),
    caption: "This ruler is 50 mm long · For {card_of(placed)} cardboard · Sheet {i + 1} of {count}",
  })

  proof if fills_sheets_in_order(placed) {
    sheets_read_in_order(drawn, placed)
    filter_all(placed, it => it.sheet <= drawn.size)
  }

  drawn
}

proof fn sheets_read_in_order(drawn: [Sheet], placed: [Placement]) {
  require fills_sheets_in_order(placed)
  require every i, sheet in drawn { sheet.cutouts == on_sheet(placed, i + 1).map(cutout_of) }
  claim all_cutouts(drawn) == up_to_sheet(placed, drawn.size).map(cutout_of)

  if drawn.size > 0 {
    sheets_read_in_order(drawn[..drawn.size - 1], placed)
    sheets.sheet_follows_the_last(placed, drawn.size)
  }
}

pub spec fn all_cutouts(drawn: [Sheet]) -> [Cutout] { drawn.flat_map(sheet => sheet.cutouts) }

fn card_of(placed: [Placement]) -> Text {
  exact_mm_text(placed[0].slice.top - placed[0].slice.bottom)
}

fn cutout_of(placement: Placement) -> Cutout {
  claim result.number == placement.slice.number and result.ring == placement.slice.ring
  claim result.x == placement.x and result.y == placement.y
  claim result.hole_radius == placement.slice.hole_radius
  claim if is_markable(placement.slice) { is_ready_to_stack(result) }

  Placement { slice, x, y, .. } = placement

  // A wider hole leaves the number the room that it would have on a slice that much narrower.
  room = slice.ring.narrowest() - (slice.hole_radius - usual_dowel_radius)
  Cutout {
    number: slice.number,
    x,
    y,
    ring: slice.ring,
    hole_radius: slice.hole_radius,
    mark_start_x: x + slice.mark.from,
    mark_tip_x: x + slice.mark.to,
    number_x: x - (slice.hole_radius + slice.ring.first) / 2,
    number_size: min(room * 35 / 100, 9 * mm),
  }
}

// The hole has a wall all round it, and the mark runs from it to the right-hand edge. The number is
// large enough to read, and has room between the left-hand edge and the hole, where no blade goes.
// Three digits are less than twice as wide as their size.
spec fn is_ready_to_stack(it: Cutout) -> Bool {
  has_wall(it.ring, it.hole_radius)
    and it.mark_start_x == it.x + it.hole_radius
    and it.mark_tip_x == it.x + it.ring.first
    and it.number_size >= 3500
    and it.x - it.ring.first <= it.number_x - it.number_size
    and it.number_x + it.number_size <= it.x - it.hole_radius
}

// An arrow, as an SVG path in millimeters.
pub fn Cutout.mark_path(self) -> Text {
  "M {in_mm(@mark_start_x)} {in_mm(@y)} H {in_mm(@mark_tip_x)} m -3 -1.5 l 3 1.5 l -3 1.5"
}

pub const caption_x = margin + 54 * mm

// The line that the ruler and the caption stand on.
pub fn Sheet.footer_y(self) -> Int { @paper.height - margin }

// An SVG path in millimeters, by which to check that a printer hasn't shrunk the sheet.
pub fn Sheet.ruler_path(self) -> Text {
  "M {in_mm(margin)} {in_mm(@footer_y())} m 0 -3 v 3 h 50 v -3"
}

// The harm would be an evening spent cutting out pieces that don't make the vase. So this goes all
// the way from a vase to what's on its sheets.
pub proof fn the_cutouts_build_the_vase(vase: Vase, paper: Paper) {
  spec placed = sheets.lay_out(slices_of(vase), paper)
  spec pieces = all_cutouts(sheets_of(placed, paper))
  claim (pieces.size - 1) * vase.plan.thickness
    < vase.plan.proportions.height()
    <= pieces.size * vase.plan.thickness
  claim every i, piece in pieces {
    piece.number == i + 1 and piece.ring == slices_of(vase)[i].ring
  }

  claim every i, piece in pieces {
    2 * piece.hole_radius == hole_width_at(i * vase.plan.thickness, vase.plan)
  }

  claim every piece in pieces { is_solid(piece.ring) and is_ready_to_stack(piece) }
  claim cardboard_stands(pieces.map(piece => piece.ring), vase.plan)
}
