import test_tabs { BrowserTab, becomes_true, role, wait }
import ./visiting { open_page }

with test_tabs

fn start_filming() -> BrowserTab {
  tab = open_page()
  tab.click(role(:tab, "Vase"))
  tab.click("Pause")
  tab.click("Film a turn")
  tab
}

test "a film is saved after one turn, even from another step" {
  set_time_limit(120s)
  tab = start_filming()
  tab.click(role(:tab, "First face"))
  expect becomes_true(30s, () => tab.downloads().size == 1)
  expect tab.downloads()[0].name == "vase.webm" and tab.downloads()[0].body.size > 10_000
}

test "a film that's canceled isn't saved" {
  tab = start_filming()
  wait(2s)
  tab.click("Cancel filming")
  wait(30s)
  expect tab.downloads().is_empty() and tab.is_visible("Film a turn")
}
