import test_tabs { BrowserTab, becomes_true, css, role }
import ./visiting { open_page }

with test_tabs

const card = css("#keepsake")

test "the keepsake has the first pair on its left, and the second on its right" {
  tab = open_page()
  tab.type("Throat", "50")
  tab.click(role(:tab, "Vase"))
  side = tab.bounding_box(card).height

  // This point is in a full throat, but in the foot of a vase that's between lean ones.
  (x, y) = (side * (0.5 + 0.7 * 0.28), side * (0.82 - 0.7 * 0.085))
  (left, right) = (tab.color_at(card, x, y), tab.color_at(card, side + x, y))
  expect left.r > left.b and right.b > right.r
}

test "the saved picture is a large PNG" {
  tab = open_page()
  tab.click(role(:tab, "Vase"))
  tab.click("Save picture")

  // The browser encodes the picture in the background, so it may come after the click is over.
  expect becomes_true(30s, () => not tab.downloads().is_empty())
  [file] = tab.downloads() else panic("one file was asked for")
  expect file.name == "vase.png" and file.body[1..4] == "PNG".bytes
  expect file.body.be32(16) == 2400 and file.body.be32(20) == 1200 and file.body.size > 200_000
}

// Whether the card is pale at a point of one half, which is given in shares of that half's side.
fn is_pale(tab: BrowserTab, half: Int, across: F64, down: F64) -> Bool {
  side = tab.bounding_box(card).height
  tab.color_at(card, side * (F64(half) + across), side * down).r > 150
}

// Which points are pale, along a line through the letters under one half's vase.
fn lettering(tab: BrowserTab, half: Int) -> List<Bool> {
  List.filled_by(50, i => is_pale(tab, half, 0.4 + 0.004 * F64(i), 0.925))
}

test "the keepsake names only a face that has a name, even when the faces are hidden" {
  set_time_limit(120s)
  tab = open_page()
  tab.type("Name", "Ann")
  tab.click(role(:tab, "Vase"))
  name = lettering(tab, 0)
  expect name.has(true) and not lettering(tab, 1).has(true)
  expect [0, 1].map(half => is_pale(tab, half, 0.72, 0.5)) == [true, true]
  tab.click("Hide faces")
  expect [0, 1].map(half => is_pale(tab, half, 0.72, 0.5)) == [false, false]
  expect lettering(tab, 0) == name and not lettering(tab, 1).has(true)
}
