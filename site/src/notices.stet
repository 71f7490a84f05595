// Shows the page's notices, and raises those about links and saved vases that couldn't be read.
import router
import widgets/toasts
import ./saving
import ./sharing

pub view Notices() {
  task report_broken_link {
    restart on router.fragment()

    if not router.fragment().is_empty() and not sharing.is_shared {
      toasts.show("That link is damaged, so this is your own vase.", kind: :warning)
    }
  }

  task report_unreadable {
    run while saving.is_unreadable
    restart on sharing.is_shared

    // A link's vase isn't new, and nor is one that an earlier version saved.
    is_new = not sharing.is_shared and not saving.has_single_design
    ending = if is_new { ", so this is a new one" } else { "" }
    toasts.show("Your saved vases couldn’t be read{ending}.", kind: :warning, duration: 0s)
  }

  task report_salvage {
    run while saving.is_salvaged

    toasts.show("Some of your saved vases couldn’t be read.", kind: :warning, duration: 0s)
  }

  <toasts.ToastList/>
}
