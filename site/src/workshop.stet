// The design that's being worked on, what follows from it, and the ways to change it.
import ./cutouts { sheets_of }
import ./design { Design }
import ./history
import ./saving
import ./sharing
import ./sheets { lay_out }
import ./slices { slices_of }

pub live design = sharing.linked else saving.current
pub live vase = @design.vase()
pub live slices = slices_of(@vase)
pub live placements = lay_out(@slices, @design.paper)
pub live sheets = sheets_of(@placements, @design.paper)

// Makes a change that Undo takes back by itself. It ends any gesture, even if it changes nothing.
pub fn change(make_change: fn(edit Design)) {
  change_design(none, make_change)
  history.end_gesture()
}

// Makes one of a run of changes, such as a drag's, that Undo takes back together.
pub fn adjust(control: Str, make_change: fn(edit Design)) { change_design(control, make_change) }

fn change_design(control: Text?, make_change: fn(edit Design)) {
  var changed = copy @design
  make_change(edit changed)
  if changed == @design { return }
  if sharing.linked is some(linked) {
    history.change(none, shelf => shelf.take_up_link(linked))
    sharing.leave()
  }

  history.change(control, shelf => shelf.current = changed)
}

pub fn open_kept(chosen: Design) { history.change(none, shelf => shelf.open_kept(chosen)) }

pub fn remove_kept(place: Size) { history.change(none, shelf => shelf.remove(place)) }
