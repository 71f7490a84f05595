// Helpers that read the SVG file back, as a cutting machine would. Lengths are in millimeters.
import html { Tag }
import ./well { Tube }

// The four things that are drawn for a slice.
pub data Piece { edge: Tag, hole: Tag, mark: Tag, label: Tag, number: Text }

pub data Page { group: Tag, pieces: List<Piece>, ruler: Tag, caption: Text }

pub data Drawing { root: Tag, pages: List<Page> }

data Element { tag: Tag, words: Text }

// Panics at anything else in the file, which a machine might cut.
pub fn read_drawing(svg: Str) -> Drawing {
  var rest = elements_in(svg)
  root = next(edit rest, "svg").tag
  var pages = List<Page>()
  while rest[0].tag.name == "g" { pages.push(read_page(edit rest)) }
  _ = next(edit rest, "/svg")
  Drawing { root, pages }
}

fn read_page(edit rest: List<Element>) -> Page {
  group = next(edit rest, "g").tag
  var pieces = List<Piece>()
  while rest[0].tag.name == "g" { pieces.push(read_piece(edit rest)) }
  ruler = next(edit rest, "path").tag
  caption = next(edit rest, "text").words
  _ = next(edit rest, "/g")
  Page { group, pieces, ruler, caption }
}

fn read_piece(edit rest: List<Element>) -> Piece {
  if not next(edit rest, "g").tag.attributes.is_empty() { panic("a piece is moved or restyled") }
  edge = next(edit rest, "ellipse").tag
  hole = next(edit rest, "circle").tag
  mark = next(edit rest, "path").tag
  label = next(edit rest, "text")
  _ = next(edit rest, "/g")
  Piece { edge, hole, mark, label: label.tag, number: label.words }
}

fn next(edit rest: List<Element>, name: Str) -> Element {
  if rest[0].tag.name != name { panic("the file has an element that's out of place") }
  rest.remove(0)
}

fn elements_in(svg: Str) -> List<Element> {
  var elements = List<Element>()
  for token in html.tokens(svg) {
    match token {
      :start(tag) => elements.push(Element { tag, words: "" })
      :end(name) if name != "text" =>
        elements.push(Element { tag: Tag { name: "/{name}" }, words: "" })
      :text(words) => elements[elements.size - 1].words.add(words.replace("\n", ""))
      else => {}
    }
  }

  elements
}

pub fn Drawing.pieces(self) -> List<Piece> { @pages.flat_map(page => page.pieces) }

// How far across a slice is, along the first face's way and the second's.
pub fn Drawing.size_of_slice(self, number: Int) -> (F64, F64) {
  edge = @pieces()[number - 1].edge
  (2.0 * length(edge, "rx"), 2.0 * length(edge, "ry"))
}

pub fn length(tag: Tag, name: Str) -> F64 { number_in(tag.get(name) else "") }

fn number_in(word: Str) -> F64 { word.to_float() else panic("that isn't a number") }

// Every point that a path's pen goes to.
pub fn corners(path: Tag) -> List<(F64, F64)> {
  var words = (path.get("d") else "").split(' ').list()
  var points = List<(F64, F64)>(), x = 0.0, y = 0.0
  while not words.is_empty() {
    command = words.remove(0)
    amount = number_in(words.remove(0))
    match command {
      "M" => (x, y) = (amount, number_in(words.remove(0)))
      "m" | "l" => (x, y) = (x + amount, y + number_in(words.remove(0)))
      "H" => x = amount
      "h" => x += amount
      "v" => y += amount
      else => panic("that isn't a command of a path")
    }

    points.push((x, y))
  }

  points
}

// How far the pieces can lean once they're stacked. A dowel fills the lowest holes, and its density
// is a multiple of theirs. A full tube may stand on the last piece that's on the dowel.
pub fn Drawing.tipping_degrees(
  self,
  thickness: F64,
  count_on_dowel: Int,
  dowel_density: F64,
  tube: Tube? = none,
) -> F64 {
  pieces = @pieces()
  var weight = 0.0, moment = 0.0, floor = 0.0
  for i, piece in pieces {
    hole = length(piece.hole, "r").powi(2)
    var area = length(piece.edge, "rx") * length(piece.edge, "ry") - hole
    if i < count_on_dowel {
      (area, floor) = (area + dowel_density * hole, F64(i + 1) * thickness)
    }

    weight += area
    moment += area * (F64(i) + 0.5) * thickness
  }

  if tube is some(it) {
    water = 8.0 * (F64(it.width_mm) / 2.0).powi(2) * F64(it.length_mm) / thickness
    weight += water
    moment += water * (floor + F64(it.length_mm) / 2.0)
  }

  foot = min(length(pieces[0].edge, "rx"), length(pieces[0].edge, "ry"))
  foot.atan2(moment / weight).to_degrees()
}
