// Undo and Redo. Every change to the shelf is made here, so that it can be taken back.
import extra/undo
import ./saving
import ./sharing
import ./shelf { Shelf }

var steps = undo.History<Shelf>.new(200)

// The control that made the latest change, if it may have more to add to the same step.
var gesture: Text? = none

// The steps are of your own vases, which don't show while a link's does.
pub live can_undo = not sharing.is_shared and @steps.can_undo()
pub live can_redo = not sharing.is_shared and @steps.can_redo()

// A control's changes are one step until its gesture ends. With no control, a change is a step of
// its own.
pub fn change(control: Text?, make_change: fn(edit Shelf)) {
  is_same_step = control is not none and control == @gesture
  saving.change(shelf => {
    if is_same_step { make_change(edit shelf) } else { @steps.change(edit shelf, make_change) }
  })

  @gesture = control
}

pub fn end_gesture() { @gesture = none }

pub fn step_back() {
  if not @can_undo { return }
  saving.change(shelf => @steps.undo(edit shelf))
  end_gesture()
}

pub fn step_forward() {
  if not @can_redo { return }
  saving.change(shelf => @steps.redo(edit shelf))
  end_gesture()
}

// Once another tab has saved, stepping back would erase its work.
pub fn forget() {
  end_gesture()
  @steps.clear()
}
