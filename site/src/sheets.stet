// Lays the slices out on sheets of paper, at full size.
import json { Json }
import ./lengths { mm }
import ./slices { Slice }

pub table Paper | label: Str  | width: Int | height: Int {
  a4            | "A4"        | 210_000    | 297_000
  letter        | "US Letter" | 215_900    | 279_400
}

Paper is Json

pub const margin = 10 * mm

// The sheet's title and a ruler go at the bottom.
pub const footer_height = 10 * mm

// This leaves room for a blade between two slices.
pub const gap = 3 * mm

// `x` and `y` are the slice's middle, from the top left of its sheet. Its first radius lies across
// the sheet. Sheets are numbered from 1.
pub data Placement { slice: Slice, sheet: Size, x: Size, y: Size }

spec fn is_on_paper(it: Placement, paper: Paper) -> Bool {
  margin <= it.x - it.slice.ring.first
    and it.x + it.slice.ring.first <= paper.width - margin
    and margin <= it.y - it.slice.ring.second
    and it.y + it.slice.ring.second <= paper.height - margin - footer_height
}

spec fn are_apart(earlier: Placement, later: Placement) -> Bool {
  earlier.sheet < later.sheet
    or earlier.x + earlier.slice.ring.first + gap <= later.x - later.slice.ring.first
    or earlier.y + earlier.slice.ring.second + gap <= later.y - later.slice.ring.second
}

// No sheet is skipped, or gone back to.
pub spec fn fills_sheets_in_order(placed: [Placement]) -> Bool {
  every i, it in placed {
    1 <= it.sheet <= (if i == 0 { 1 } else { placed[i - 1].sheet + 1 })
      and every earlier in 0..i { placed[earlier].sheet <= it.sheet }
  }
}

// The slices go in reading order, so that the next one is easy to find. Neighbors are about the
// same size, so that wastes little.
pub fn lay_out(slices: [Slice], paper: Paper) -> List<Placement> {
  claim result.size == slices.size and every i, it in result { it.slice == slices[i] }
  claim fills_sheets_in_order(result)
  claim every it in result {
    is_on_paper(it, paper) and 1 <= it.sheet <= sheet_count(result)
  }

  claim every later in 0..result.size {
    every earlier in 0..later { are_apart(result[earlier], result[later]) }
  }

  var placed = List<Placement>()
  var sheet = 1, left = margin, row_top = margin, row_bottom = margin
  for slice in slices {
    (width, height) = (2 * slice.ring.first, 2 * slice.ring.second)
    if left + width > paper.width - margin { (left, row_top) = (margin, row_bottom + gap) }
    if row_top + height > paper.height - margin - footer_height {
      (sheet, left, row_top, row_bottom) = (sheet + 1, margin, margin, margin)
    }

    placed.push(Placement { slice, sheet, x: left + width / 2, y: row_top + height / 2 })
    left += width + gap
    row_bottom = max(row_bottom, row_top + height)
  }

  placed
}

pub fn sheet_count(placed: [Placement]) -> Int { placed.last()?.sheet else 0 }

pub spec fn on_sheet(placed: [Placement], sheet: Int) -> [Placement] {
  placed.filter(it => it.sheet == sheet)
}

pub spec fn up_to_sheet(placed: [Placement], sheet: Int) -> [Placement] {
  placed.filter(it => it.sheet <= sheet)
}

pub proof fn sheet_follows_the_last(placed: [Placement], sheet: Int) {
  require fills_sheets_in_order(placed)
  claim up_to_sheet(placed, sheet) == up_to_sheet(placed, sheet - 1) + on_sheet(placed, sheet)

  if placed.size > 0 { sheet_follows_the_last(placed[..placed.size - 1], sheet) }
}
