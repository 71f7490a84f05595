// All of a browser's own vases: the one that's being worked on, and those that were put aside.
import json { Json }
import ./design { Design }

// `others` starts with the one that was put aside last.
pub type Shelf { pub current: Design, pub readonly others: List<Design> }

pub Shelf is Json

pub fn Shelf.new(current: Design) -> Shelf { Shelf { current, others: [] } }

spec fn Shelf.has(self, design: Design) -> Bool { @current == design or @others.has(design) }

// Starts work on a vase from a link, or on one of the others.
pub fn Shelf.take_up(edit self, chosen: Design) {
  claim @current == chosen and not @others.has(chosen)

  // No work is lost. The vase that the page starts with is nobody's work.
  claim every design: Design {
    design == Design {} or @has(design) == (design == chosen or (old self).has(design))
  }

  if @current != Design {} { @others.insert(0, @current) }
  @others.retain(other => other != chosen)
  @current = chosen
}

// This goes by place, since two of the others can be alike in every way.
pub fn Shelf.remove(edit self, place: Size) {
  require place < @others.size
  claim @current == old @current
  claim @others == (old @others)[..place] + (old @others)[place + 1..]

  _ = @others.remove(place)
}
