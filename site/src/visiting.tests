// Helpers that open the page, and work its controls.
import test_tabs { BrowserTab, css, open_tab, role }
import ./reading { Drawing, read_drawing }

// Every frame paints the vase, so fewer of them make a test quicker.
pub fn open_page(address: Str = "/") -> BrowserTab {
  tab = open_tab(address)
  tab.set_frame_rate(5)
  tab
}

pub fn open_slices(address: Str = "/") -> BrowserTab {
  tab = open_page(address)
  tab.click(role(:tab, "Slices"))
  tab
}

// Opens the page in a browser that has this text saved as its shelf.
pub fn open_saved(text: Str, address: Str = "/") -> BrowserTab {
  tab = open_page(address)
  tab.store(:unsent, "shelf", text, is_heard: false)
  tab.reload()
  tab
}

// Presses "Copy link", and gives the address to visit.
pub fn copy_address(tab: BrowserTab) -> Text {
  tab.click("Copy link")
  link = tab.copied() else panic("nothing was copied")
  "/#{link.cut('#').1 else ""}"
}

// Presses "Save as SVG", and reads the file back.
pub fn saved_drawing(tab: BrowserTab) -> Drawing {
  earlier = tab.downloads().size
  tab.click("Save as SVG")
  [file] = tab.downloads()[earlier..] else panic("one file was asked for")
  read_drawing(file.text())
}

// Switches the flower on, and sets the tube's size in millimeters.
pub fn hold_flower(tab: BrowserTab, width: Int, length: Int) {
  tab.click(role(:tab, "Vase"))
  if not tab.is_checked("Hold a flower") { tab.click("Hold a flower") }
  tab.type("Tube width", "{width}")
  tab.type("Tube length", "{length}")
}

pub fn trace_photo(tab: BrowserTab, contents: [u8]) {
  tab.add_file("me.png", "image/png", contents)
  tab.type(css("input[type=file]"), "me.png")
}

// The first name on each vase that the page can still open. Each is opened in turn.
pub fn names_kept(tab: BrowserTab) -> List<Text> {
  tab.click(css("[role=tab]:first-of-type"))
  var names: List<Text> = [tab.value("Name")]
  while tab.is_visible("My other vases") {
    tab.click("My other vases")
    others = tab.texts(css(".kept .open"))
    tab.click(others[others.size - 1])
    names.push(tab.value("Name"))
    if names.size > others.size { break }
  }

  names.sorted()
}
