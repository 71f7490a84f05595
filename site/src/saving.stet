// Keeps the shelf in the browser, and the same in every tab.
import storage
import ./design { Design }
import ./history
import ./shelf { Reading, Shelf, read_shelf, write_shelf }

// Earlier versions of the page saved a single design, which a new shelf starts with.
live single_design = storage.slot("design", Design {})

// In any other area, a browser that's killed can lose the last minute of work.
live slot = storage.slot(
  "shelf",
  Reading { shelf: Shelf(@single_design.value) },
  from_text: read_shelf,
  to_text: write_shelf,
  area: :unsent,
  on.outside_change: history.forget(),
)

pub live current = @slot.value.shelf.current
pub live kept = @slot.value.shelf.others
pub live has_single_design = @single_design.found is not none
pub live is_salvaged = @slot.value.is_salvaged

pub live is_unreadable =
  @slot.is_unreadable or (@slot.found is none and @single_design.is_unreadable)

pub fn change(make_change: fn(edit Shelf)) {
  var shelf = copy @slot.value.shelf
  make_change(edit shelf)
  @slot.set(Reading { shelf })
}
