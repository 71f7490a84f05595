import test_tabs { BrowserTab, css, open_blank_tab, role, wait }
import ./design { Design }
import ./links
import ./reading { length, read_drawing }

with test_tabs

fn open_phone(address: Str = "/") -> BrowserTab {
  tab = open_blank_tab()
  tab.add_touch_screen()
  tab.resize(390, 800)
  tab.visit(address)
  tab.set_frame_rate(5)
  tab
}

// A point this far along a slider's track.
fn spot(tab: BrowserTab, slider: Str, share: F64) -> (F64, F64) {
  box = tab.bounding_box(slider)
  (share * box.width, box.height / 2.0)
}

fn page_top(tab: BrowserTab) -> F64 { tab.bounding_box(css("main")).y }

// Scrolls the page with a finger that lands three quarters of the way along a slider.
fn swipe(tab: BrowserTab, slider: Str, across: F64 = 0.0, down: F64 = -150.0, rest: Duration = 0s) {
  (x, y) = spot(tab, slider, 0.75)
  tab.finger_down(slider, x, y)
  top = page_top(tab)
  wait(rest)
  tab.finger_move(slider, x + across, y + down)
  tab.finger_up()
  expect page_top(tab) != top
}

fn tap_track(tab: BrowserTab, slider: Str) {
  (x, y) = spot(tab, slider, 0.75)
  tab.finger_down(slider, x, y)
  tab.finger_up()
}

const dowel = "Dowel width"

// What the dowel's slider reads, and where its knob is.
fn dowel_shown(tab: BrowserTab) -> (Text, Text) {
  (tab.texts(css(".sliders .reading"))[1], tab.value(dowel))
}

test "a swipe from the dowel's track scrolls the page, and leaves the holes 6 mm wide" {
  set_time_limit(120s)
  tab = open_phone()
  tab.click(role(:tab, "Slices"))
  for (across, down, rest) in [
    (0.0, -150.0, 0s),
    (0.0, 150.0, 0s),
    (20.0, -150.0, 0s),
    (0.0, -150.0, 300ms),
  ] {
    swipe(tab, dowel, across: across, down: down, rest: rest)
    expect dowel_shown(tab) == ("6 mm", "60") and tab.is_disabled("Undo")
  }

  tab.reload()
  tab.click(role(:tab, "Slices"))
  tab.click("Save as SVG")
  pieces = read_drawing(tab.downloads()[0].text()).pieces()
  expect pieces.map(it => length(it.hole, "r")) == List.filled(60, 3.0)
}

test "a tap sets a slider as one step, which Redo still has after a swipe" {
  set_time_limit(120s)
  tab = open_phone()
  tab.click(role(:tab, "Slices"))
  tap_track(tab, dowel)
  expect dowel_shown(tab) == ("10.6 mm", "106")
  tab.click("Undo")
  expect dowel_shown(tab) == ("6 mm", "60") and tab.is_disabled("Undo")
  swipe(tab, dowel)
  tab.click("Redo")
  expect dowel_shown(tab) == ("10.6 mm", "106")
}

test "a swipe leaves a shared vase shared" {
  set_time_limit(120s)
  link = "/#{links.fragment_for(Design { glaze: :honey })}"
  tab = open_phone(link)
  for (step, slider, setting) in [
    ("First face", "Nose length", "25"),
    ("Vase", "Height", "180"),
    ("Slices", "Stack up to slice", "60"),
  ] {
    tab.click(role(:tab, step))
    swipe(tab, slider)
    expect tab.value(slider) == setting and tab.is_visible("A shared vase")
    expect tab.address() == link
  }
}
