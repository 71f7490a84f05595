// Gives the well's first and last slices, and then its depth, its floor and the tube above it.
fn measure(length_mm: Int, height_mm: Int, thickness: Int) -> (Int, Int, Int, Int, Size?) {
  well = well_for(Tube { length_mm }, Proportions { height_mm }, thickness)
  (well.slices_below + 1, well.top_slice, well.depth(), well.floor(), well.tube_showing())
}

test measure {
  100, 180, 3000 => (27, 60, 102_000, 78_000, none)
  87, 180, 3000  => (32, 60, 87_000, 93_000, none)
  88, 180, 3000  => (31, 60, 90_000, 90_000, none)
  150, 180, 3000 => (11, 60, 150_000, 30_000, none)
  100, 100, 3000 => (11, 34, 72_000, 30_000, some(28_000))
  100, 100, 4000 => (9, 25, 68_000, 32_000, some(32_000))
  50, 140, 3000  => (31, 47, 51_000, 90_000, none)
  150, 220, 6000 => (13, 37, 150_000, 72_000, none)
}

test "the well has the slices that counting down from the top gives" (
  tube: Tube,
  proportions: Proportions,
  thickness: Thickness,
) {
  var all = 0, taken = 0
  while all * thickness < proportions.height_mm * 1000 { all += 1 }
  while taken * thickness < tube.length_mm * 1000 and (all - taken - 1) * thickness >= 30_000 {
    taken += 1
  }

  well = well_for(tube, proportions, thickness)
  expect (well.slices_below, well.top_slice) == (all - taken, all)
}
