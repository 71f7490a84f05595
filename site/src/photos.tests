import codec
import test_tabs { BrowserTab, TestColor, css, role }
import ./samples { blend }
import ./visiting { open_page, trace_photo }

with test_tabs

const portrait = css("#portrait")
const red = TestColor { r: 255, a: 255 }
const green = TestColor { g: 255, a: 255 }

// This PNG is a square that's red on the left and green on the right.
const flag = "iVBORw0KGgoAAAANSUhEUgAAABAAAAAQCAIAAACQkWg2AAAAGUlEQVR42mP4"
  + "z8CAFTH8JxGNahjVMPQ1AAARef8B2ZEaYQAAAABJRU5ErkJggg=="

fn open_with_photo(contents: [u8]) -> BrowserTab {
  tab = open_page()
  trace_photo(tab, contents)
  tab
}

fn open_with_flag() -> BrowserTab {
  open_with_photo(codec.from_base64(flag) else panic("it's base64"))
}

test "a photo can be dragged, flipped and zoomed, without changing the face" {
  tab = open_with_flag()
  expect tab.color_at(portrait, 175.0, 260.0) == green
  tab.point_at(portrait, 175.0, 260.0)
  tab.pointer_down()
  tab.point_at(portrait, 255.0, 260.0)
  tab.pointer_up()
  expect tab.color_at(portrait, 175.0, 260.0) == red
  tab.click("Flip it to face left")
  expect tab.color_at(portrait, 175.0, 100.0) == green
  tab.type("Zoom", "50")
  expect tab.color_at(portrait, 175.0, 100.0).a == 0 and tab.is_disabled("Undo")
}

test "a photo belongs to one face, until it's removed" {
  tab = open_with_flag()
  tab.click(role(:tab, "Second face"))
  expect tab.color_at(portrait, 20.0, 20.0).a == 0
  tab.click(role(:tab, "First face"))
  expect tab.color_at(portrait, 20.0, 20.0) == red
  tab.click("Remove the photo")
  expect tab.color_at(portrait, 20.0, 20.0).a == 0
}

test "a file that isn't a picture is refused" {
  tab = open_with_photo("not a picture")
  expect tab.is_visible("That file couldn’t be read as a picture.")
    and tab.is_visible("Trace a photo")
}

test "straightening a photo turns it about its middle" {
  tab = open_with_flag()
  expect tab.color_at(portrait, 200.0, 60.0) == green
  tab.type("Straighten", "30")
  expect tab.color_at(portrait, 200.0, 60.0) == red
}

test "a photo can be moved without a mouse" {
  tab = open_with_flag()
  expect tab.color_at(portrait, 175.0, 260.0) == green
  for _ in 0..4 { tab.press_in(portrait, "shift+right") }
  expect tab.color_at(portrait, 175.0, 260.0) == red
}

test "wherever a drag puts a photo, Tab and the arrow keys can put it too" {
  set_time_limit(120s)
  (arrow, right, down) =
    each(("left", -1.0, 0.0), ("right", 1.0, 0.0), ("up", 0.0, -1.0), ("down", 0.0, 1.0))
  mouse = open_with_photo(blend())
  pixels = 88.0 * mouse.bounding_box(portrait).width / 600.0
  mouse.point_at(portrait, 200.0, 300.0)
  mouse.pointer_down()
  mouse.point_at(portrait, 200.0 + right * pixels, 300.0 + down * pixels)
  mouse.pointer_up()
  dragged = mouse.color_at(portrait, 200.0, 260.0)

  keyboard = open_with_photo(blend())
  expect keyboard.color_at(portrait, 200.0, 260.0) != dragged
  keyboard.focus("Name")
  for _ in 0..40 {
    if not keyboard.is_focused(portrait) { keyboard.press("tab") }
  }

  for key in ["shift+{arrow}", "shift+{arrow}", "{arrow}", "{arrow}"] { keyboard.press(key) }
  expect keyboard.color_at(portrait, 200.0, 260.0) == dragged
  expect keyboard.is_disabled("Undo")
}

test "a photo isn't saved, isn't a step for Undo, and doesn't outlast a reload" {
  tab = open_page()
  tab.type("Throat", "10")
  saved = tab.stored(:unsent, "shelf") else panic("the change was saved")
  trace_photo(tab, blend())
  tab.type("Zoom", "200")
  expect tab.stored(:unsent, "shelf") == saved and not tab.is_visible("Trace a photo")
  tab.click("Undo")
  expect tab.value("Throat") == "0" and tab.value("Zoom") == "200"
  tab.reload()
  expect tab.is_visible("Trace a photo")
}
