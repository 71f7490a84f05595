// The design that's being worked on, and what follows from it.
import router
import storage
import extra/undo
import widgets/toasts
import ./cutouts { sheets_of }
import ./design { Design }
import ./links
import ./sheets { lay_out }
import ./shelf { Shelf, shelf_in }
import ./slices { slices_of }

// Earlier versions of the page saved a single design, which a new shelf starts with.
live single_design = storage.slot("design", Design {})

// In any other area, a browser that's killed can lose the last minute of work.
live saved = storage.slot(
  "shelf",
  Shelf(@single_design.value),
  from_text: shelf_in,
  area: :unsent,
  on.outside_change: forget_history(),
)

// A design that came in a link doesn't go on the shelf until it's changed.
live shared = links.design_in(router.fragment())

pub live is_shared = @shared is not none
pub live design = @shared else @saved.value.current
pub live other_designs = @saved.value.others

var history = undo.History<Shelf>.new(200)

// The control that made the latest change, if it may have more to add to the same step.
var gesture: Text? = none

pub live vase = @design.vase()
pub live slices = slices_of(@vase)
pub live placements = lay_out(@slices, @design.paper)
pub live sheets = sheets_of(@placements, @design.paper)
pub live can_undo = not @is_shared and @history.can_undo()
pub live can_redo = not @is_shared and @history.can_redo()

// Makes a change that Undo takes back by itself.
pub fn change(make_change: fn(edit Design)) {
  adjust("", make_change)
  end_gesture()
}

// Makes one of a run of changes, such as a drag's, that Undo takes back together.
pub fn adjust(control: Str, make_change: fn(edit Design)) {
  var changed = copy @design
  make_change(edit changed)
  if changed == @design { return }
  if @shared is some(linked) {
    change_shelf(it => it.adopt(linked))
    leave_shared()
  }

  var next = copy @saved.value
  if @gesture != control { @history.record(next) }
  @gesture = control
  next.current = changed
  save(next)
}

pub fn take_up(chosen: Design) { change_shelf(it => it.take_up(chosen)) }

pub fn remove_other(place: Size) { change_shelf(it => it.remove(place)) }

// Makes a change that's a step of its own for Undo.
fn change_shelf(make_change: fn(edit Shelf)) {
  var next = copy @saved.value
  @history.change(edit next, make_change)
  save(next)
  end_gesture()
}

fn save(take next: Shelf) {
  next.is_salvaged = false
  @saved.set(next)
}

pub fn leave_shared() { router.replace("#") }

task report_broken_link {
  restart on router.fragment()

  if not router.fragment().is_empty() and not @is_shared {
    toasts.show("That link is damaged, so this is your own vase.", kind: :warning)
  }
}

task report_unreadable {
  run while @saved.is_unreadable or (@saved.found is none and @single_design.is_unreadable)
  restart on @is_shared

  // A link's vase isn't new, and nor is one that an earlier version saved.
  is_new = not @is_shared and @single_design.found is none
  ending = if is_new { ", so this is a new one" } else { "" }
  toasts.show("Your saved vases couldn’t be read{ending}.", kind: :warning, duration: 0s)
}

task report_salvage {
  run while @saved.value.is_salvaged

  toasts.show("Some of your saved vases couldn’t be read.", kind: :warning, duration: 0s)
}

fn forget_history() {
  end_gesture()
  @history.clear()
}

pub fn end_gesture() { @gesture = none }

pub fn step_back() {
  if not @can_undo { return }
  var earlier = copy @saved.value
  @history.undo(edit earlier)
  save(earlier)
  end_gesture()
}

pub fn step_forward() {
  if not @can_redo { return }
  var later = copy @saved.value
  @history.redo(edit later)
  save(later)
  end_gesture()
}
