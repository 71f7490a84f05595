import test_tabs { BrowserTab, role }
import ./looking { canvas, open_page }
import ./presets { Preset }
import ./profile { profile_of }

with test_tabs

// Each of these slices takes 25 thousandths of the vase's height.
const slice_count = 40

fn open_stack(angle: Str) -> BrowserTab {
  tab = open_page()
  tab.click(role(:tab, "Slices"))
  tab.type("Cardboard thickness", "4500")
  tab.click("Hide faces")
  tab.type("Angle", angle)
  tab
}

// The room is nearly gray.
fn is_cardboard(tab: BrowserTab, x: F64, y: F64) -> Bool {
  color = tab.color_at(canvas, x, y)
  color.r - color.b > 45
}

test "at each mark, both ends of every painted slice are on that mark's face" {
  set_time_limit(120s)
  (angle, preset) =
    each(("0", Preset.roman), ("90", Preset.button), ("180", Preset.roman), ("270", Preset.button))
  tab = open_stack(angle)
  box = tab.bounding_box(canvas)
  unit = 0.7 * box.height / 1000.0
  profile = profile_of(preset.face())
  for layer in 0..slice_count {
    up = 25 * layer + 12
    edge = (55.0 + profile.point(((up - 68) / 2).clamp(0, 449)).back) * unit
    y = 0.82 * box.height - F64(up) * unit

    // The blue mark may be on an end, and cover a little of it.
    for direction in [-1.0, 1.0] {
      expect is_cardboard(tab, box.width / 2.0 + direction * (edge - 2.0), y)
      expect not is_cardboard(tab, box.width / 2.0 + direction * (edge + 1.5), y)
    }
  }

  expect not is_cardboard(tab, box.width / 2.0 - 20.0, 0.12 * box.height - 1.5)
}

test "the marks line up down one side of the stack" {
  tab = open_stack("270")
  box = tab.bounding_box(canvas)
  heights =
    List.filled_by(slice_count, layer => (0.82 - 0.7 * (F64(layer) + 0.5) / 40.0) * box.height)
  for (angle, marks) in [("270", slice_count), ("90", 0)] {
    tab.type("Angle", angle)
    middles = heights.map(y => tab.color_at(canvas, box.width / 2.0, y))
    expect middles.count(color => color.b > color.r) == marks
  }
}
