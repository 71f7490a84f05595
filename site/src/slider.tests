import test_tabs { BrowserTab, css, open_blank_tab, role, wait }
import ./design { Design }
import ./looking { canvas, dowel_shown }
import ./reading { length }
import ./samples { blend, link_to }
import ./visiting { saved_drawing, trace_photo }

with test_tabs

fn open_phone(address: Str = "/") -> BrowserTab {
  tab = open_blank_tab()
  tab.add_touch_screen()
  tab.resize(390, 800)
  tab.visit(address)
  tab.set_frame_rate(5)
  tab
}

// Brings a slider toward the middle of the screen, and gives a point this far along its track.
fn spot(tab: BrowserTab, slider: Str, share: F64) -> (F64, F64) {
  tab.hover(slider)
  tab.scroll_by(slider, 0.0, tab.bounding_box(slider).y - 400.0)
  box = tab.bounding_box(slider)
  (share * box.width, box.height / 2.0)
}

fn page_top(tab: BrowserTab) -> F64 { tab.bounding_box(css("main")).y }

// Scrolls the page with a finger that lands three quarters of the way along a slider.
fn swipe(tab: BrowserTab, slider: Str, across: F64 = 0.0, down: F64 = -150.0, rest: Duration = 0s) {
  (x, y) = spot(tab, slider, 0.75)
  tab.finger_down(slider, x, y)
  top = page_top(tab)
  wait(rest)
  tab.finger_move(slider, x + across, y + down)
  tab.finger_up()
  expect page_top(tab) != top
}

fn tap_track(tab: BrowserTab, slider: Str) {
  (x, y) = spot(tab, slider, 0.75)
  tab.finger_down(slider, x, y)
  tab.finger_up()
}

const dowel = "Dowel width"

test "a swipe from the dowel's track scrolls the page, and leaves the holes 6 mm wide" {
  set_time_limit(120s)
  tab = open_phone()
  tab.click(role(:tab, "Slices"))
  for (across, down, rest) in [
    (0.0, -150.0, 0s),
    (0.0, 150.0, 0s),
    (20.0, -150.0, 0s),
    (0.0, -150.0, 300ms),
  ] {
    swipe(tab, dowel, across: across, down: down, rest: rest)
    expect dowel_shown(tab) == "6 mm" and tab.is_disabled("Undo")
  }

  tab.reload()
  tab.click(role(:tab, "Slices"))
  pieces = saved_drawing(tab).pieces()
  expect pieces.map(it => length(it.hole, "r")) == List.filled(60, 3.0)
}

test "a tap sets a slider as one step, which Redo still has after a swipe" {
  set_time_limit(120s)
  tab = open_phone()
  tab.click(role(:tab, "Slices"))
  tap_track(tab, dowel)
  expect dowel_shown(tab) == "10.6 mm"
  tab.click("Undo")
  expect dowel_shown(tab) == "6 mm" and tab.is_disabled("Undo")
  swipe(tab, dowel)
  tab.click("Redo")
  expect dowel_shown(tab) == "10.6 mm"
}

test "a swipe leaves a shared vase shared" {
  set_time_limit(120s)
  link = link_to(Design { glaze: :honey })
  tab = open_phone(link)
  for (step, slider, setting) in [
    ("First face", "Nose length", "25"),
    ("Vase", "Height", "180"),
    ("Slices", "Stack up to slice", "60"),
  ] {
    tab.click(role(:tab, step))
    swipe(tab, slider)
    expect tab.value(slider) == setting and tab.is_visible("A shared vase")
    expect tab.address() == link
  }
}

// The name of each slider that's showing.
fn sliders(tab: BrowserTab) -> List<Text> {
  names = ["Angle"] + tab.texts(css(".slider > :first-child"))
  expect names.size == tab.count(css("input[type=range]"))
  names
}

// All that the page shows, which includes its address and its sliders, and all that it has saved.
fn state_of(tab: BrowserTab) -> (Text, Text?) { (tab.screen(), tab.stored(:unsent, "shelf")) }

test "scrolling from any slider changes nothing, and a tap then sets it" {
  set_time_limit(240s)
  tab = open_phone(link_to(Design { holds_flower: true }))
  trace_photo(tab, blend())
  tab.click(role(:tab, each("First face", "Vase", "Slices")))
  tab.type("Angle", "5")
  (names, before) = (sliders(tab), state_of(tab))
  for slider in names {
    // The page has room to scroll one way or the other.
    swipe(tab, slider, down: if slider == "Angle" { -20.0 } else { 20.0 })
    expect state_of(tab) == before
  }

  for slider in names {
    setting = tab.value(slider)
    tap_track(tab, slider)
    expect tab.value(slider) != setting
  }
}

// Each is a finger's way from the spot that it landed on, which moves with the page.
const ways_to_scroll: List<List<(F64, F64)>> = [
  [(-20.0, -90.0)],
  [(60.0, -62.0)],
  [(-60.0, -62.0)],
  [(10.0, 0.0), (10.0, -120.0)],
  [(0.0, -40.0), (-80.0, -40.0)],
  [(0.0, -90.0), (0.0, 40.0)],
]

test "however a finger scrolls from a slider or from the vase, it changes nothing" {
  set_time_limit(240s)
  target = each("Nose length", canvas)
  tab = open_phone()
  tab.type("Throat", "10")
  tab.click("Craggy")
  tab.click("Undo")
  tab.type("Angle", "5")
  before = state_of(tab)
  for way in ways_to_scroll {
    (x, y) = spot(tab, target, 0.5)
    tab.finger_down(target, x, y)
    top = page_top(tab)
    expect state_of(tab) == before
    for (across, down) in way {
      tab.finger_move(target, x + across, y + down)
      expect state_of(tab) == before
    }

    tab.finger_up()
    expect page_top(tab) != top
    wait(1s)
    expect state_of(tab) == before
  }
}

test "a second finger that lands on a slider while the first scrolls changes nothing" {
  tab = open_phone()
  tab.click("Pause")
  before = state_of(tab)
  tab.finger_down("Nose length", 100.0, 10.0)
  tab.finger_move("Nose length", 100.0, -40.0)
  tab.finger_down("Nose tilt", 160.0, 10.0, finger: 2)
  tab.finger_up(finger: 2)
  tab.finger_up()
  expect state_of(tab) == before
}

test "a swipe in the middle of typing a name leaves that one step for Undo" {
  tab = open_phone()
  tab.type("Name", "An")
  swipe(tab, "Forehead")
  tab.press("n")
  expect tab.value("Name") == "Ann"
  tab.click("Undo")
  expect tab.value("Name") == "" and tab.is_disabled("Undo")
}

test "a touch that's interrupted changes nothing, and the keys still work" {
  tab = open_phone()
  tab.finger_down("Nose length", 100.0, 10.0)
  tab.cancel_touch()
  expect tab.value("Nose length") == "25" and tab.is_disabled("Undo")
  tab.press_in("Nose length", "right")
  expect tab.value("Nose length") == "26"
}

// The knob is 16 px wide, so its middle has 350 px to go, which is 35 px for a millimeter.
test "a finger or the mouse drags a knob as it goes, and each drag is one step" {
  set_time_limit(120s)
  is_finger = each(true, false)
  tab = open_phone()
  tab.click(role(:tab, "Slices"))
  for drag in [
    [(113.0, "6 mm"), (148.0, "7 mm"), (253.0, "10 mm"), (183.0, "8 mm")],
    [(183.0, "8 mm"), (43.0, "4 mm")],
  ] {
    if is_finger {
      tab.finger_down(dowel, drag[0].0, 12.0)
    } else {
      tab.point_at(dowel, drag[0].0, 12.0)
      tab.pointer_down()
    }

    for (x, reading) in drag[1..] {
      if is_finger { tab.finger_move(dowel, x, 18.0) } else { tab.point_at(dowel, x, 18.0) }
      expect dowel_shown(tab) == reading
    }

    if is_finger { tab.finger_up() } else { tab.pointer_up() }
  }

  for reading in ["8 mm", "6 mm"] {
    tab.click("Undo")
    expect dowel_shown(tab) == reading
  }

  expect tab.is_disabled("Undo")
}

test "a finger that goes sideways turns the vase, which settles on a mark that's near" {
  tab = open_phone()
  tab.finger_down(canvas, 100.0, 200.0)
  tab.finger_move(canvas, 264.0, 210.0)
  expect tab.value("Angle") == "82"
  tab.finger_up()
  wait(1.5s)
  expect tab.value("Angle") == "90"
}
