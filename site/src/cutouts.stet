// What's drawn on a sheet, in millimeters from its top left corner.
import ./lengths { in_mm, mm_text }
import ./sheets { Paper, Placement, margin, sheet_count }
import ./slices { dowel_radius }

pub const hole_radius = in_mm(dowel_radius)

// `mark` is an SVG path, and the number is centered at `number_x`, on the side away from it.
pub data Cutout {
  key number: Int,
  x: F64,
  y: F64,
  radius_x: F64,
  radius_y: F64,
  mark: Text,
  number_x: F64,
  number_size: F64,
}

// `ruler` is an SVG path, by which to check that a printer hasn't shrunk the sheet.
pub data Sheet {
  key number: Int,
  width: F64,
  height: F64,
  cutouts: List<Cutout>,
  ruler: Text,
  caption: Text,
  caption_x: F64,
  caption_y: F64,
}

pub fn sheets_of(placed: [Placement], paper: Paper) -> List<Sheet> {
  count = sheet_count(placed)
  (left, bottom) = (in_mm(margin), in_mm(paper.height - margin))
  List.filled_by(count, i => Sheet {
    number: i + 1,
    width: in_mm(paper.width),
    height: in_mm(paper.height),
    cutouts: placed.filter(it => it.sheet == i + 1).map(cutout_of),
    ruler: "M {left} {bottom} m 0 -3 v 3 h 50 v -3",
    caption: "This ruler is 50 mm long · For {card_of(placed)} cardboard · Sheet {i + 1} of {count}",
    caption_x: left + 54.0,
    caption_y: bottom,
  })
}

fn card_of(placed: [Placement]) -> Text { mm_text(placed[0].slice.top - placed[0].slice.bottom) }

fn cutout_of(placement: Placement) -> Cutout {
  Placement { slice, x, y, .. } = placement
  Cutout {
    number: slice.number,
    x: in_mm(x),
    y: in_mm(y),
    radius_x: in_mm(slice.ring.first),
    radius_y: in_mm(slice.ring.second),
    mark: "M {in_mm(x + slice.mark.from)} {in_mm(y)} H {in_mm(x + slice.mark.to)} m -3 -1.5 l 3 1.5 l -3 1.5",
    number_x: in_mm(x - (dowel_radius + slice.ring.first) / 2),
    number_size: in_mm(min(slice.ring.narrowest() * 35 / 100, 9000)),
  }
}
