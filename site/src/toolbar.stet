// The buttons that apply to the whole design.
import browser
import icons { Icon }
import widgets/menus
import widgets/toasts
import ./cameo { Cameo }
import ./history
import ./labels { labels_of }
import ./links
import ./saving
import ./sharing
import ./workshop

action copy_link() {
  skip if running

  link = "{window.origin}{window.location.pathname}#{links.fragment_for(workshop.design)}"
  if await Clipboard.write(link) {
    toasts.show("Copied a link to this vase.", kind: :success)
  } else {
    toasts.show("This browser wouldn’t copy the link.", kind: :error)
  }
}

pub view Toolbar() {
  <div class="row">
    if sharing.is_shared {
      <span class="badge warning">"A shared vase"</span>
      <button class="ghost" on.click={sharing.leave()}>"Back to mine"</button>
    } else if not saving.kept.is_empty() {
      <OtherVases/>
    }
    <button class="ghost" disabled={not history.can_undo} on.click={history.step_back()}>
      <Icon name={icons.undo_2}/>"Undo"
    </button>
    <button class="ghost" disabled={not history.can_redo} on.click={history.step_forward()}>
      <Icon name={icons.redo_2}/>"Redo"
    </button>
    <button on.click={copy_link()}><Icon name={icons.link}/>"Copy link"</button>
  </div>
}

// The menu has closed by now, so nothing else would show that it worked.
fn remove(place: Size) {
  workshop.remove_kept(place)
  toasts.show("Removed that vase. Undo puts it back.")
}

view OtherVases() {
  live labels = labels_of(saving.kept)

  <menus.Menu class="ghost">
    view label() { "My other vases" }
    for i, other in saving.kept key i {
      <div class="kept" role="none">
        <menus.MenuItem class="open" on.click={workshop.open_kept(other)}>
          <span class="pair">
            <Cameo face={other.first.face}/><Cameo face={other.second.face}/>
          </span>
          {@labels[i]}
        </menus.MenuItem>
        <menus.MenuItem class="remove" aria-label="Remove {@labels[i]}" on.click={remove(i)}>
          <Icon name={icons.trash_2}/>
        </menus.MenuItem>
      </div>
    }
  </menus.Menu>
}
