// Keeps the shelf in the browser, and the same in every tab.
import storage
import ./design { Design }
import ./history
import ./shelf { Shelf, shelf_in }

// Earlier versions of the page saved a single design, which a new shelf starts with.
live single_design = storage.slot("design", Design {})

// In any other area, a browser that's killed can lose the last minute of work.
live slot = storage.slot(
  "shelf",
  Shelf(@single_design.value),
  from_text: shelf_in,
  area: :unsent,
  on.outside_change: history.forget(),
)

pub live current = @slot.value.current
pub live kept = @slot.value.others
pub live has_single_design = @single_design.found is not none
pub live is_salvaged = @slot.value.is_salvaged

pub live is_unreadable =
  @slot.is_unreadable or (@slot.found is none and @single_design.is_unreadable)

pub fn change(make_change: fn(edit Shelf)) {
  var next = copy @slot.value
  make_change(edit next)
  next.is_salvaged = false
  @slot.set(next)
}
