import test_tabs { BrowserTab, role }
import ./design { Design }
import ./dowel { Dowel }
import ./looking { canvas }
import ./presets { Preset }
import ./profile { profile_of }
import ./samples { link_to }
import ./visiting { hold_flower, open_page, open_slices }
import ./well { Tube }

with test_tabs

// Each of these slices takes 25 thousandths of the vase's height.
const slice_count = 40

fn open_stack(angle: Str) -> BrowserTab {
  tab = open_slices()
  tab.type("Cardboard thickness", "4500")
  tab.click("Hide faces")
  tab.type("Angle", angle)
  tab
}

// The room is nearly gray.
fn is_cardboard(tab: BrowserTab, x: F64, y: F64) -> Bool {
  color = tab.color_at(canvas, x, y)
  color.r - color.b > 45
}

test "at each mark, both ends of every painted slice are on that mark's face" {
  set_time_limit(120s)
  (angle, preset) =
    each(("0", Preset.roman), ("90", Preset.button), ("180", Preset.roman), ("270", Preset.button))
  tab = open_stack(angle)
  box = tab.bounding_box(canvas)
  unit = 0.7 * box.height / 1000.0
  profile = profile_of(preset.face())
  for layer in 0..slice_count {
    up = 25 * layer + 12
    edge = (55.0 + profile.point(((up - 68) / 2).clamp(0, 449)).back) * unit
    y = 0.82 * box.height - F64(up) * unit

    // The blue mark may be on an end, and cover a little of it.
    for direction in [-1.0, 1.0] {
      expect is_cardboard(tab, box.width / 2.0 + direction * (edge - 2.0), y)
      expect not is_cardboard(tab, box.width / 2.0 + direction * (edge + 1.5), y)
    }
  }

  expect not is_cardboard(tab, box.width / 2.0 - 20.0, 0.12 * box.height - 1.5)
}

test "the marks line up down one side of the stack" {
  tab = open_stack("270")
  box = tab.bounding_box(canvas)
  heights =
    List.filled_by(slice_count, layer => (0.82 - 0.7 * (F64(layer) + 0.5) / 40.0) * box.height)
  for (angle, marks) in [("270", slice_count), ("90", 0)] {
    tab.type("Angle", angle)
    middles = heights.map(y => tab.color_at(canvas, box.width / 2.0, y))
    expect middles.count(color => color.b > color.r) == marks
  }
}

// The first design, with a well in slices 27 to 60.
fn open_partial_stack(count: Int, angle: Str) -> BrowserTab {
  tab = open_page()
  hold_flower(tab, 16, 100)
  tab.click(role(:tab, "Slices"))
  tab.type("Stack up to slice", "{count}")
  tab.type("Angle", angle)
  tab
}

type Paint = room | shadow | wood | card | ink

// What's painted this many millimeters to the right of the axis, and up it.
fn paint_at(tab: BrowserTab, right: F64, up: F64) -> Paint {
  box = tab.bounding_box(canvas)
  scale = 0.7 * box.height / 180.0
  color = tab.color_at(
    canvas,
    box.width / 2.0 + right * scale,
    0.82 * box.height - up * scale * (0.27).cos(),
  )
  if color.b > color.r { return :ink }
  if color.r > 220 { return :card }
  if color.r > 150 { return :wood }
  if color.r - color.b > 30 { :shadow } else { :room }
}

test "the dowel ends at the well's floor" {
  tab = open_partial_stack(20, "0")
  expect [70.0, 77.0, 80.0, 170.0].map(up => paint_at(tab, 0.0, up))
    == [Paint.wood, :wood, :room, :room]
}

test "a slice of the well shows its hole, its mark and its number, and no dowel or tube" {
  (angle, toward_mark) = each(("0", 1.0), ("180", -1.0))
  tab = open_partial_stack(40, angle)
  across = [-9.3, -7.7, 0.0, 7.7, 9.3, 30.0].map(out => paint_at(tab, toward_mark * out, 120.0))
  expect across == [Paint.card, :shadow, :shadow, :shadow, :ink, :ink]
  expect [124.0, 135.0, 170.0].map(up => paint_at(tab, 0.0, up)) == [Paint.card, :room, :room]
  beside = List.filled_by(20, i => paint_at(tab, -toward_mark * (14.0 + F64(i) / 2.0), 120.0))
  expect beside.has(:ink) and beside.has(:card)
}

fn open_on_dowel(design: Design, width_tenths: Int, count: Int, angle: Str) -> BrowserTab {
  tab = open_slices(link_to(Design { ..design, dowel: Dowel { width_tenths } }))
  tab.type("Stack up to slice", "{count}")
  tab.type("Angle", angle)
  tab
}

test "the dowel is drawn at its real width" {
  width_tenths = each(30, 60, 120)
  tab = open_on_dowel(Design {}, width_tenths, 20, "0")
  edge = F64(width_tenths) / 20.0
  across = [-edge - 0.6, -edge + 0.6, edge - 0.6, edge + 0.6].map(out => paint_at(tab, out, 120.0))
  expect across == [Paint.room, :wood, :wood, :room]
}

test "a dowel that's as wide as the well, or wider, still ends at the floor" {
  design = Design { holds_flower: true, tube: Tube { width_mm: 10 } }
  tab = open_on_dowel(design, each(110, 130), 20, "0")
  expect [77.0, 82.0].map(up => paint_at(tab, 0.0, up)) == [Paint.wood, :room]
  tab.type("Stack up to slice", "40")
  expect [0.0, -4.7, -6.2].map(out => paint_at(tab, out, 120.0)) == [Paint.shadow, :shadow, :card]
}

// The colors in a patch of the latest slice's top, from this far to the right of the axis.
fn patch_of(tab: BrowserTab, right: F64, up: F64) -> List<Paint> {
  List.filled_by(60, i => paint_at(tab, right + 0.4 * F64(i % 12), up - 0.4 * F64(i / 12)))
}

test "a 12 mm dowel covers none of slice 20's number" {
  set_time_limit(120s)
  patches = [60, 120].map(tenths => patch_of(open_on_dowel(Design {}, tenths, 20, "0"), -2.2, 57.6))
  expect patches[0].has(:ink) and patches[1] == patches[0]
}

test "where a thick dowel would cover the number, that goes beside it" {
  set_time_limit(120s)
  expect not patch_of(open_on_dowel(Design {}, 60, 27, "0"), -12.0, 81.8).has(:ink)
  expect patch_of(open_on_dowel(Design {}, 130, 27, "0"), -12.0, 81.8).has(:ink)
}
