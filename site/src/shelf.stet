// All of a browser's own vases: the one that's being worked on, and those that were put aside.
import json { Json, RawJson }
import ./design { Design }

pub type Shelf {
  pub current: Design,
  // This starts with the one that was put aside last.
  pub readonly others: List<Design>,
}

pub Shelf is Json

pub fn Shelf.new(current: Design) -> Shelf { Shelf { current, others: [] } }

spec fn Shelf.has(self, design: Design) -> Bool { @current == design or @others.has(design) }

// Starts work on a vase from a link. That's about to be changed, so it can't stand in for one of
// your own that's just like it.
pub fn Shelf.take_up_link(edit self, linked: Design) {
  claim @current == linked
  claim @others
    == if old @current == Design {} { old @others } else { [old @current] + old @others }

  @start_on(linked)
}

// Starts work on one of the others.
pub fn Shelf.open_kept(edit self, chosen: Design) {
  claim @current == chosen and not @others.has(chosen)

  // No work is lost. The vase that the page starts with is nobody's work.
  claim every design: Design {
    design == Design {} or @has(design) == (design == chosen or (old self).has(design))
  }

  @start_on(chosen)
  @others.retain(other => other != chosen)
}

fn Shelf.start_on(edit self, design: Design) {
  if @current != Design {} { @others.insert(0, @current) }
  @current = design
}

// This goes by place, since two of the others can be alike in every way.
pub fn Shelf.remove(edit self, place: Size) {
  require place < @others.size
  claim @current == old @current
  claim @others == (old @others)[..place] + (old @others)[place + 1..]

  _ = @others.remove(place)
}

// What one reading of the saved text found. It's salvaged if the text has more, which couldn't be
// read.
pub data Reading is Json { shelf: Shelf, is_salvaged: Bool = false }

pub fn read_shelf(text: Str) -> Reading? {
  if json.try_decode<Shelf>(text) is some(shelf) { return Reading { shelf } }
  Reading { shelf: try salvage(text), is_salvaged: true }
}

// A slot's value has to be Json, but only the shelf is saved.
pub fn write_shelf(reading: Reading) -> Text { json.encode(reading.shelf) }

// A saved shelf, split into parts that can each be read by itself.
data Parts is Json { current: RawJson?, others: RawJson? }

// What's left of a damaged shelf. It's none unless its vases can be told apart, and one can be
// read.
fn salvage(text: Str) -> Shelf? {
  parts = try json.try_decode<Parts>(text)
  others = json.try_decode<List<RawJson>>(parts.others?.text() else "") else []
  shelf_of(read_design(parts.current), others.map(other => read_design(other)))
}

fn read_design(part: RawJson?) -> Design? { json.try_decode<Design>((try part).text()) }

// A vase is none if it couldn't be read.
fn shelf_of(current: Design?, others: [Design?]) -> Shelf? {
  claim (result is none) == (current is none and every other in others { other is none })
  claim if result is some(shelf) {
    shelf.current == (current else Design {}) and shelf.others == others.filter_map(other => other)
  }

  // Damage to one vase costs no other.
  claim every vase in [current] + others {
    if vase is some(design) { result is some(shelf) and shelf.has(design) }
  }

  readable = others.filter_map(other => other)
  if current is none and readable.is_empty() { return none }
  Shelf { current: current else Design {}, others: readable }
}
