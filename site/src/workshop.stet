// The design that's being worked on, and what follows from it.
import router
import storage
import extra/undo
import widgets/toasts
import ./cutouts { sheets_of }
import ./design { Design }
import ./links
import ./sheets { lay_out }
import ./slices { slices_of }

live saved = storage.slot("design", Design {}, on.outside_change: forget_history())

// A design that came in a link doesn't replace the saved one until it's changed.
live shared = links.design_in(router.fragment())

pub live is_shared = @shared is not none
pub live design = @shared else @saved.value

var history = undo.History<Design>.new(200)

// The control that made the latest change, if it may have more to add to the same step.
var gesture: Text? = none

pub live vase = @design.vase()
pub live slices = slices_of(@vase)
pub live placements = lay_out(@slices, @design.paper)
pub live sheets = sheets_of(@placements, @design.paper)
pub live can_undo = not @is_shared and @history.can_undo()
pub live can_redo = not @is_shared and @history.can_redo()

// Makes a change that Undo takes back by itself.
pub fn change(make_change: fn(edit Design)) {
  adjust("", make_change)
  end_gesture()
}

// Makes one of a run of changes, such as a drag's, that Undo takes back together.
pub fn adjust(control: Str, make_change: fn(edit Design)) {
  var changed = copy @design
  make_change(edit changed)
  if changed == @design { return }
  if @is_shared { @history.record(@saved.value) }
  if @is_shared or @gesture != control { @history.record(@design) }
  @gesture = control
  @saved.set(changed)
  if @is_shared { leave_shared() }
}

pub fn leave_shared() { router.replace("#") }

task report_broken_link {
  restart on router.fragment()

  if not router.fragment().is_empty() and not @is_shared {
    toasts.show("That link is damaged, so this is your own vase.", kind: :warning)
  }
}

fn forget_history() {
  end_gesture()
  @history.clear()
}

pub fn end_gesture() { @gesture = none }

pub fn step_back() {
  if not @can_undo { return }
  var earlier = copy @design
  @history.undo(edit earlier)
  @saved.set(earlier)
  end_gesture()
}

pub fn step_forward() {
  if not @can_redo { return }
  var later = copy @design
  @history.redo(edit later)
  @saved.set(later)
  end_gesture()
}
