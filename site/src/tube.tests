// The tube's switch and sizes, as they're saved, linked and undone.
import codec
import sha256
import test_tabs { open_tab, role }
import ./looking { notices, tube_shown }
import ./samples { link_with, shelf_with, tubeless_design }
import ./visiting { copy_address, hold_flower, names_kept, open_page }

with test_tabs

test "the tube outlasts a reload, goes in a link, and is remembered while it's switched off" {
  tab = open_page()
  hold_flower(tab, 20, 75)
  tab.reload()
  expect tube_shown(tab) == ("20", "75")
  expect tube_shown(open_tab(copy_address(tab), browser: "friend")) == ("20", "75")

  // This is the digest of the first design's file, from before there were tubes.
  tab.click("Hold a flower")
  tab.click(role(:tab, "Slices"))
  tab.click("Save as SVG")
  expect codec.hex(sha256.sha256(tab.downloads()[0].text()))
    == "4ce2ad31de69da240b2960ea186213485320b5ffb58d548abf3c21356db91b25"
  tab.click("Undo")
  expect tube_shown(tab) == ("20", "75")
  tab.click("Redo")
  tab.reload()
  expect tube_shown(tab) is none
  tab.click("Hold a flower")
  expect tube_shown(tab) == ("20", "75")
}

test "the flower's switch and each of the tube's sizes are a step for Undo" {
  tab = open_page()
  hold_flower(tab, 20, 75)
  steps: List<(Text, Text)?> = [("20", "100"), ("16", "100"), none]
  for expected in steps {
    tab.click("Undo")
    expect tube_shown(tab) == expected
  }

  expect tab.is_disabled("Undo")
}

test "links and saved vases from before there were tubes open with no flower" {
  tab = open_page(link_with(tubeless_design))
  expect tab.value("Name") == "Ada" and tube_shown(tab) is none
  others = ["Bo", "Cy"].map(name => tubeless_design.replace("Ada", name))
  tab.store(:unsent, "shelf", shelf_with(tubeless_design, others), is_heard: false)
  tab.click("Back to mine")
  tab.reload()
  expect tube_shown(tab) is none and tab.value("Height") == "150" and notices(tab) == []
  expect names_kept(tab) == ["Ada", "Bo", "Cy"] and tube_shown(tab) is none
}

test "a link whose tube is out of range is damaged" {
  size = each(`"width_mm":26`, `"length_mm":49`)
  tab = open_page(link_with("\{\"holds_flower\":true,\"tube\":\{{size}}}"))
  expect tab.is_visible("That link is damaged, so this is your own vase.")
  expect tube_shown(tab) is none
}
