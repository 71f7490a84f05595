import test_tabs { becomes_true, css, role }
import ./looking { open_page }

with test_tabs

test "the keepsake has the first pair on its left, and the second on its right" {
  tab = open_page()
  tab.type("Throat", "50")
  tab.click(role(:tab, "Vase"))
  card = css("#keepsake")
  side = tab.bounding_box(card).height

  // This point is in a full throat, but in the foot of a vase that's between lean ones.
  (x, y) = (side * (0.5 + 0.7 * 0.28), side * (0.82 - 0.7 * 0.085))
  (left, right) = (tab.color_at(card, x, y), tab.color_at(card, side + x, y))
  expect left.r > left.b and right.b > right.r
}

test "the saved picture is a large PNG" {
  tab = open_page()
  tab.click(role(:tab, "Vase"))
  tab.click("Save picture")

  // The browser encodes the picture in the background, so it may come after the click is over.
  expect becomes_true(30s, () => not tab.downloads().is_empty())
  [file] = tab.downloads() else panic("one file was asked for")
  expect file.name == "vase.png" and file.body[1..4] == "PNG".bytes
  expect file.body.be32(16) == 2400 and file.body.be32(20) == 1200 and file.body.size > 200_000
}
