// The design that's being worked on, and what follows from it.
import extra/undo
import ./cutouts { sheets_of }
import ./design { Design }
import ./sheets { lay_out }
import ./slices { slices_of }

pub var design = Design {}

var history = undo.History<Design>.new(200)

// The control that made the latest change, if it may have more to add to the same step.
var gesture: Text? = none

pub live vase = @design.vase()
pub live slices = slices_of(@vase, @design.thickness)
pub live placements = lay_out(@slices, @design.paper)
pub live sheets = sheets_of(@placements, @design.paper)
pub live can_undo = @history.can_undo()
pub live can_redo = @history.can_redo()

// Makes a change that Undo takes back by itself.
pub fn change(make_change: fn(edit Design)) {
  adjust("", make_change)
  end_gesture()
}

// Makes one of a run of changes, such as a drag's, that Undo takes back together.
pub fn adjust(control: Str, make_change: fn(edit Design)) {
  var changed = copy @design
  make_change(edit changed)
  if changed == @design { return }
  if @gesture != control { @history.record(@design) }
  @gesture = control
  @design = changed
}

pub fn end_gesture() { @gesture = none }

pub fn step_back() {
  end_gesture()
  @history.undo(edit @design)
}

pub fn step_forward() {
  end_gesture()
  @history.redo(edit @design)
}
