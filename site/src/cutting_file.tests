import codec
import sha256
import ./balance { Stack }
import ./cutouts { sheets_of }
import ./design { Design, Person }
import ./dowel { Dowel }
import ./face { Face }
import ./measures { tipping_degrees }
import ./outline { Proportions }
import ./profile { profile_of }
import ./reading { Drawing, Piece, corners, length, read_drawing }
import ./sheets { Paper, lay_out }
import ./slices { slices_of }
import ./well { Tube }

const micron = 0.001

fn file_of(design: Design) -> Text {
  svg_of(sheets_of(lay_out(slices_of(design.vase()), design.paper), design.paper))
}

fn drawing_of(design: Design) -> Drawing { read_drawing(file_of(design)) }

fn ellipse_of(piece: Piece) -> (F64, F64, F64, F64) {
  edge = piece.edge
  (length(edge, "cx"), length(edge, "cy"), length(edge, "rx"), length(edge, "ry"))
}

fn expect_marked_pieces(design: Design) {
  pieces = drawing_of(design).pieces()
  expect pieces.size == (design.proportions.height_mm * 1000).ceil_div(design.thickness)
  for i, piece in pieces {
    Piece { edge, hole, mark, label, number } = piece
    (x, y, radius_x, radius_y) = ellipse_of(piece)
    hole_radius = if i < count_on_dowel(design) {
      dowel_radius(design)
    } else {
      well_radius(design)
    }

    expect (length(hole, "cx"), length(hole, "cy"), length(hole, "r")) == (x, y, hole_radius)
    expect (min(radius_x, radius_y) - hole_radius).round_to(3) >= 7.0

    // The mark is an arrow from the hole to the right-hand edge.
    [start, tip, barb, point, other_barb] = corners(mark) else panic("a mark is an arrow")
    expect start.0.is_near(x + hole_radius, 1e-9) and start.1 == y
    for end in [tip, point] {
      expect end.0.is_near(x + radius_x, 1e-9) and end.1.is_near(y, 1e-9)
    }

    for (across, down) in [barb, other_barb] {
      expect ((across - x) / radius_x).hypot((down - y) / radius_y) < 1.0
    }

    // The number is halfway from the hole to the left-hand edge.
    expect number == "{i + 1}" and 3.5 <= length(label, "font-size") <= 9.0
    expect length(label, "x").is_near(x - (hole_radius + radius_x) / 2.0, micron)
      and length(label, "y") == y

    // Three digits are within a box that's 1.92 times their size wide, and 0.76 times as tall.
    (out, size) = (x - length(label, "x"), length(label, "font-size"))
    expect out - 0.96 * size > hole_radius
    expect ((out + 0.96 * size) / radius_x).hypot(0.38 * size / radius_y) < 1.0
    expect label.get("text-anchor") == "middle" and label.get("dominant-baseline") == "central"

    // A machine cuts whatever is black.
    expect edge.get("stroke") == "black" and hole.get("stroke") == "black"
    expect mark.get("stroke") == "blue" and label.get("fill") == "blue"
  }
}

test "every layer has a piece, with a hole in its middle, a mark and its number" (design: Design) {
  expect_marked_pieces(design)
}

// The narrowest well is 11 mm wide, so these dowels are thinner than it, the same and thicker.
test "every layer of the thinnest neck has a marked and numbered piece, on any dowel" {
  person = Person { face: Face { nose_length: 50 } }
  expect_marked_pieces(Design {
    first: person,
    second: person,
    proportions: Proportions { height_mm: 120, spacing: 0 },
    thickness: 1000,
    holds_flower: each(false, true),
    tube: Tube { width_mm: 10, length_mm: each(50, 66, 150) },
    dowel: Dowel { width_tenths: each(30, 64, 110, 130) },
  })
}

// The dowel fills the holes that it's in, so the piece above its end can rest on that too.
fn expect_wide_joints(design: Design) {
  pieces = drawing_of(design).pieces()
  for i in 1..pieces.size {
    (upper, lower) = (pieces[i], pieces[i - 1])
    gap_below = if i == count_on_dowel(design) { 0.0 } else { length(lower.hole, "r") }
    inside = max(length(upper.hole, "r"), gap_below)
    for edge in [upper.edge, lower.edge] {
      expect (min(length(edge, "rx"), length(edge, "ry")) - inside).round_to(3) >= 7.0
    }
  }
}

test "every piece rests on what's below it, over a ring that's 7 mm wide" (design: Design) {
  expect_wide_joints(design)
}

// Few generated designs have their well's floor near the noses. These move it up past them.
test "every piece of a vase with steep noses rests on a 7 mm ring, wherever its well starts" {
  steep = Face { nose_root: -50, nose_bridge: 50, nose_length: 50, nose_height: 50, nose_tilt: 50 }
  (first, second) = each((steep, Face {}), (Face {}, steep))
  expect_wide_joints(Design {
    first: Person { face: first },
    second: Person { face: second },
    proportions: Proportions { height_mm: 140, spacing: 0 },
    thickness: each(3000, 6000),
    holds_flower: true,
    tube: Tube { width_mm: each(10, 25), length_mm: 50 + 6 * each(0..7) },
    dowel: Dowel { width_tenths: each(30, 130) },
  })
}

// How many slices go on the dowel, counted down from the top one at a time.
fn count_on_dowel(design: Design) -> Int {
  var left = (design.proportions.height_mm * 1000).ceil_div(design.thickness), depth = 0
  if not design.holds_flower { return left }
  while depth < design.tube.length_mm * 1000 and (left - 1) * design.thickness >= 30_000 {
    (left, depth) = (left - 1, depth + design.thickness)
  }

  left
}

fn dowel_radius(design: Design) -> F64 { F64(design.dowel.width_tenths) / 20.0 }

fn well_radius(design: Design) -> F64 { F64(design.tube.width_mm + 1) / 2.0 }

// In thousandths of the vase's height, the faces start 68 up, and each of their rows takes 2.
test "the pieces are as wide as the first face, and as tall as the second" (design: Design) {
  pieces = drawing_of(design).pieces()
  Proportions { height_mm, spacing } = design.proportions
  for (person, radius) in [(design.first, "rx"), (design.second, "ry")] {
    asked = profile_of(person.face).depths.map(depth => {
      (F64(spacing) + F64(depth) / 100.0) * F64(height_mm) / 1000.0
    })

    var shift = 0.0
    for row, out in asked {
      shift = max(shift, 10.0 - out)
      is_above_floor = (70 + 2 * row) * height_mm > count_on_dowel(design) * design.thickness
      is_below_floor = (68 + 2 * row) * height_mm < count_on_dowel(design) * design.thickness
      if is_below_floor { shift = max(shift, dowel_radius(design) + 7.0 - out) }

      // This is twice the height of the middle of the slice that the tube stands on.
      stand = (2 * count_on_dowel(design) - 1) * design.thickness
      is_in_stand = 2 * (68 + 2 * row) * height_mm <= stand < 2 * (70 + 2 * row) * height_mm
      if design.holds_flower and (is_above_floor or is_in_stand) {
        shift = max(shift, well_radius(design) + 7.0 - out)
      }
    }

    for i, piece in pieces {
      top = min((i + 1) * design.thickness, height_mm * 1000)
      up = (i * design.thickness + top) / (2 * height_mm)
      if up < 68 { continue }
      expect length(piece.edge, radius).is_near(asked[min((up - 68) / 2, 449)] + shift, micron)
    }
  }
}

test "the sheets are at true size, one below another, with room to cut each piece" (
  design: Design,
) {
  Drawing { root, pages } = drawing_of(design)
  (width, height) = if design.paper == :a4 { (210.0, 297.0) } else { (215.9, 279.4) }
  whole = (height * F64(pages.size)).round_to(1)
  expect root.get("width") == "{width}mm" and root.get("height") == "{whole}mm"
  expect root.get("viewbox") == "0 0 {width} {whole}"
  for i, page in pages {
    expect page.group.get("transform") == "translate(0 {(height * F64(i)).round_to(1)})"
    expect page.caption.ends_with("Sheet {i + 1} of {pages.size}") and not page.pieces.is_empty()
    ruler = corners(page.ruler)
    expect ruler.map(it => it.0) == [10.0, 10.0, 10.0, 60.0, 60.0]
    expect ruler.all(it => height - 20.0 < it.1 <= height - 10.0)
      and page.ruler.get("stroke") == "blue"

    ellipses = page.pieces.map(ellipse_of)
    for later, (x, y, radius_x, radius_y) in ellipses {
      expect min(x, width - x) - radius_x > 10.0 - 1e-9
      expect min(y, height - 10.0 - y) - radius_y > 10.0 - 1e-9
      for (other_x, other_y, other_radius_x, other_radius_y) in ellipses[..later] {
        across = (x - other_x).abs() - radius_x - other_radius_x
        down = (y - other_y).abs() - radius_y - other_radius_y
        expect max(across, down) > 3.0 - 1e-9
      }
    }
  }
}

test "the cardboard that each sheet names stacks up to the vase's height" (design: Design) {
  drawing = drawing_of(design)
  (count, height) = (F64(drawing.pieces().size), F64(design.proportions.height_mm))
  for page in drawing.pages {
    words = page.caption.cut_text("For ").1 else panic("a caption names its cardboard")
    named = words.cut(' ').0.to_float() else panic("that isn't a number")
    expect (count - 1.0) * named < height - 1e-9 < count * named
  }
}

fn expect_steady_stack(design: Design) {
  (drawing, thickness) = (drawing_of(design), F64(design.thickness) / 1000.0)
  on_dowel = count_on_dowel(design)
  reported = F64(tipping_degrees(design.vase()))
  fillings: List<Tube?> = if design.holds_flower { [none, design.tube] } else { [none] }
  for tube in fillings {
    expect drawing.tipping_degrees(thickness, on_dowel, 1.0, tube) >= reported >= 23.0
    expect drawing.tipping_degrees(thickness, on_dowel, 0.0, tube) >= 23.0

    // Hardwood is about six times as dense as corrugated cardboard.
    expect drawing.tipping_degrees(thickness, on_dowel, 6.0, tube) >= 23.0
  }
}

test "the stacked pieces can lean as far as the page says" (design: Design) {
  expect_steady_stack(design)
}

test "with a well, the angle is the least of the smooth vase's, the empty stack's and the full one's" (
  dry: Design,
) {
  design = Design { ..dry, holds_flower: true }
  (vase, drawing, thickness) = (design.vase(), drawing_of(design), F64(design.thickness) / 1000.0)
  smooth = F64(
    Stack { layers: vase.rings, thickness: design.proportions.level_height() }.tipping_degrees()
  )
  empty = drawing.tipping_degrees(thickness, count_on_dowel(design), 1.0)
  full = drawing.tipping_degrees(thickness, count_on_dowel(design), 1.0, design.tube)
  expect F64(tipping_degrees(vase)) == min(smooth, min(empty, full)).floor()
}

// A heavy dowel does most harm where the foot is narrow and the weight is low.
test "small stacks with little weight at the top are steady" {
  person = Person { face: Face { forehead: 50, brow_ridge: 50, chin_jut: 50, throat: 50 } }
  proportions = Proportions { height_mm: each(100, 120, 143), spacing: 0 }
  thickness = each(1000, 3000, 6000)
  dowel = Dowel { width_tenths: each(30, 60, 130) }
  expect_steady_stack(Design { first: person, second: person, proportions, thickness, dowel })
}

// Few generated designs are this top-heavy.
test "top-heavy stacks are steady, however far they stand above the rim" {
  person = Person { face: Face { forehead: -50, chin_jut: 50, throat: 50 } }
  proportions = Proportions { height_mm: each(100, 103, 115, 120, 217, 220), spacing: 0 }
  thickness = each(1000, 4700, 5945, 6000)
  dowel = Dowel { width_tenths: each(30, 60, 130) }
  expect_steady_stack(Design { first: person, second: person, proportions, thickness, dowel })
}

test "stacks on narrow throats are steady with any well, empty or full" {
  forehead = each(-50, 50)
  person = Person { face: Face { forehead, brow_ridge: forehead, chin_jut: 50, throat: 50 } }
  proportions = Proportions { height_mm: each(100, 115, 220), spacing: 0 }
  tube = Tube { width_mm: each(10, 25), length_mm: each(50, 150) }
  design = Design { first: person, second: person, proportions, thickness: each(1000, 5945, 6000) }
  dowel = Dowel { width_tenths: each(60, 130) }
  expect_steady_stack(Design { ..design, holds_flower: true, tube, dowel })
}

// A search found these. On the foot that a solid stack needs, the first leans 22.9° on its dowel,
// and so does the second with a full tube and no dowel.
test "stacks that only just stand are steady on the thickest dowel, and without it" {
  brainy = Face { forehead: 50, nose_length: -50 }
  low = Design {
    first: Person { face: Face { ..brainy, chin_height: 45, throat: -42 } },
    second: Person { face: Face { ..brainy, throat: 50 } },
    proportions: Proportions { height_mm: 186, spacing: 0 },
    thickness: 1900,
  }

  jawed = Face { chin_jut: 50, chin_height: 31, throat: 43, lower_lip: 50 }
  high = Design {
    first: Person {
      face: Face {
        forehead: 41,
        nose_bridge: 49,
        nose_length: -34,
        chin_jut: 33,
        chin_height: -28,
        throat: 50,
      },
    },
    second: Person { face: Face { ..jawed, forehead: 27, nose_length: -44 } },
    proportions: Proportions { height_mm: 100, spacing: 0 },
    thickness: 5900,
    holds_flower: true,
    tube: Tube { width_mm: 10, length_mm: 86 },
  }

  expect_steady_stack(Design { ..each(low, high), dowel: Dowel { width_tenths: 130 } })
}

// These digests are of files that the page wrote before a vase could hold a flower.
test "with no flower, the SVG file is as it always was, whatever tube is remembered" (tube: Tube) {
  heavy = Person { face: Face { forehead: -50, chin_jut: 50, throat: 50, nose_length: 50 } }
  tall = Proportions { height_mm: 220, spacing: 0 }
  short = Proportions { height_mm: 115, spacing: 0 }
  designs = [
    Design { tube },
    Design { first: heavy, proportions: tall, thickness: 1000, paper: :letter, tube },
    Design { first: heavy, second: heavy, proportions: short, thickness: 6000, tube },
  ]
  expect designs.map(design => codec.hex(sha256.sha256(file_of(design)))) == [
    "4ce2ad31de69da240b2960ea186213485320b5ffb58d548abf3c21356db91b25",
    "9d1ae9a56a4151d94de001770ff87ffc1fab78c5c12966b17daa5907a347fe0c",
    "caa751dd13ad413f02216ba33aa726e495e9dae2b7fca86a4466953c46875bc1",
  ]
}

// These digests are of files that the page wrote before the dowel had a width.
test "with a 6 mm dowel, the SVG file of a vase with a well is as it always was" {
  heavy = Person { face: Face { forehead: -50, chin_jut: 50, throat: 50, nose_length: 50 } }
  proportions = Proportions { height_mm: 115, spacing: 0 }
  tube = Tube { width_mm: 10, length_mm: 50 }
  designs = [
    Design { holds_flower: true },
    Design { first: heavy, second: heavy, proportions, thickness: 1000, holds_flower: true, tube },
  ]
  expect designs.map(design => codec.hex(sha256.sha256(file_of(design)))) == [
    "9667372e984769fe64a9312c1e5c2229ea105d3c5f4a7308f5018f514d2a5928",
    "519edb57083dfd106bf7bae3b42b6d7cfa67ca0401a04063f17518b51eb0f9e7",
  ]
}
