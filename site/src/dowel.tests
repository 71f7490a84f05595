import test_tabs { open_tab }
import ./looking { dowel_shown, notices, tube_shown }
import ./samples { link_with, shelf_with, tubeless_design }
import ./visiting { copy_address, names_kept, open_page }

with test_tabs

test "the dowel outlasts a reload, goes in a link, and is a step for Undo" {
  tab = open_page()
  expect dowel_shown(tab) == "6 mm"
  tab.type("Dowel width", "95")
  tab.reload()
  expect dowel_shown(tab) == "9.5 mm"
  expect dowel_shown(open_tab(copy_address(tab), browser: "friend")) == "9.5 mm"
  tab.type("Dowel width", "40")
  tab.click("Undo")
  expect dowel_shown(tab) == "9.5 mm"
  tab.click("Redo")
  expect dowel_shown(tab) == "4 mm"
}

test "links and saved vases from before the dowel had a width open at 6 mm" {
  older = tubeless_design.replace(
    `"a4"`,
    `"a4","holds_flower":true,"tube":{"width_mm":20,"length_mm":75}`,
  )
  tab = open_page(link_with(older))
  expect tab.value("Name") == "Ada" and dowel_shown(tab) == "6 mm"
  others = ["Bo", "Cy"].map(name => older.replace("Ada", name))
  tab.store(:unsent, "shelf", shelf_with(older, others), is_heard: false)
  tab.click("Back to mine")
  tab.reload()
  expect dowel_shown(tab) == "6 mm" and tube_shown(tab) == ("20", "75") and notices(tab) == []
  expect names_kept(tab) == ["Ada", "Bo", "Cy"] and dowel_shown(tab) == "6 mm"
}

test "a link whose dowel is out of range is damaged" {
  tab = open_page(link_with("\{\"dowel\":\{\"width_tenths\":{each(29, 131)}}}"))
  expect tab.is_visible("That link is damaged, so this is your own vase.")
  expect dowel_shown(tab) == "6 mm"
}
