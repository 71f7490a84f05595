// All of a browser's own vases: the one that's being worked on, and those that were put aside.
import json { Json }
import ./design { Design }

// `others` starts with the one that was put aside last.
pub type Shelf { pub current: Design, pub readonly others: List<Design> }

pub Shelf is Json

pub fn Shelf.new(current: Design) -> Shelf { Shelf { current, others: [] } }

spec fn Shelf.has(self, design: Design) -> Bool { @current == design or @others.has(design) }

// Starts work on a vase from a link. That's about to be changed, so it can't stand in for one of your
// own that's just like it.
pub fn Shelf.adopt(edit self, linked: Design) {
  claim @current == linked
  claim @others == if old @current == Design {} { old @others } else { [old @current] + old @others }

  if @current != Design {} { @others.insert(0, @current) }
  @current = linked
}

// Starts work on one of the others.
pub fn Shelf.take_up(edit self, chosen: Design) {
  claim @current == chosen and not @others.has(chosen)

  // No work is lost. The vase that the page starts with is nobody's work.
  claim every design: Design {
    design == Design {} or @has(design) == (design == chosen or (old self).has(design))
  }

  @adopt(chosen)
  @others.retain(other => other != chosen)
}

// This goes by place, since two of the others can be alike in every way.
pub fn Shelf.remove(edit self, place: Size) {
  require place < @others.size
  claim @current == old @current
  claim @others == (old @others)[..place] + (old @others)[place + 1..]

  _ = @others.remove(place)
}
