import test_tabs { BrowserTab, css, open_tab, role }
import ./design { Design }
import ./looking { menu }
import ./samples { craggy, link_to, named, shelf_text, titles_for }
import ./visiting { copy_address, names_kept, open_page, open_saved }

with test_tabs

// Opens a link to Ada's vase in a browser that has Bo's saved.
fn open_shared() -> BrowserTab {
  sender = open_page()
  sender.type("Name", "Ada")
  link = copy_address(sender)
  tab = open_tab("/", browser: "friend")
  tab.type("Name", "Bo")
  tab.visit(link)
  expect tab.value("Name") == "Ada" and tab.is_visible("A shared vase")
  tab
}

test "looking at a shared vase leaves your own alone" {
  tab = open_shared()
  tab.reload()
  tab.click("Back to mine")
  expect tab.value("Name") == "Bo" and not tab.is_visible("A shared vase")
}

test "changing a shared vase makes it yours, and Undo goes back to your old one" {
  tab = open_shared()
  tab.type("Throat", "10")
  expect tab.value("Name") == "Ada" and tab.value("Throat") == "10"
  expect not tab.is_visible("A shared vase")
  tab.click("Undo")
  expect tab.value("Name") == "Ada" and tab.value("Throat") == "0"
  tab.click("Undo")
  expect tab.value("Name") == "Bo"
}

test "choosing the paper for a shared vase doesn't cost you your own" {
  tab = open_shared()
  tab.click(role(:tab, "Slices"))
  tab.click("US Letter")
  tab.reload()
  tab.click("My other vases")
  tab.click("Bo and Second face · Cobalt, 180 mm")
  expect tab.value("Name") == "Bo"
}

type Control = dial | preset | glaze | cardboard
type Parting = reload | new_tab | change_in_other_tab

fn use(control: Control, tab: BrowserTab) {
  match control {
    :dial => tab.type("Throat", "10")
    :preset => tab.click("Craggy")
    :glaze => for target in [role(:tab, "Vase"), "Honey"] { tab.click(target) }
    :cardboard => {
      tab.click(role(:tab, "Slices"))
      tab.type("Cardboard thickness", "6000")
    }
  }
}

test "every vase that you've worked on can be opened again, once Undo has forgotten it" {
  set_time_limit(240s)
  (control, parting) = (each(Control.all), each(Parting.all))
  var tab = open_page()
  tab.type("Name", "Ada")
  for name in ["Bo", "Cy"] {
    tab.visit(link_to(named(name)))
    use(control, tab)
  }

  match parting {
    :reload => tab.reload()
    :new_tab => tab = open_page()
    :change_in_other_tab => open_page().type("Nose tilt", "33")
  }

  expect tab.is_disabled("Undo")
  expect names_kept(tab) == ["Ada", "Bo", "Cy"]
}

test "someone with no vase of their own has none put aside" {
  tab = open_page(link_to(Design { glaze: :honey }))
  tab.type("Throat", "10")
  expect tab.value("Throat") == "10" and not tab.is_visible("My other vases")
}

test "a damaged link says so" {
  tab = open_page("/#eyJmaXJzdCI6")
  expect tab.is_visible("That link is damaged, so this is your own vase.")
}

test "changing a link to your own vase keeps that vase as it was" {
  tab = open_page()
  tab.type("Name", "Ann")
  tab.visit(copy_address(tab))
  tab.click("Craggy")
  tab.reload()
  expect tab.attribute("Craggy", "aria-pressed") == "true" and menu(tab) == titles_for(["Ann"])
  tab.click("My other vases")
  tab.click(css(".kept .open"))
  expect tab.value("Name") == "Ann" and tab.attribute("Roman", "aria-pressed") == "true"
}

test "changing a link to a kept vase keeps that vase in its place" {
  (ann, bea, cy) = (named("Ann"), named("Bea"), named("Cy"))
  tab = open_saved(shelf_text(ann, [bea, cy]), link_to(bea))
  tab.click("Craggy")
  tab.reload()
  expect menu(tab) == titles_for(["Ann", "Bea", "Cy"])
  expect tab.stored(:unsent, "shelf") == shelf_text(craggy(bea), [ann, bea, cy])
}

// These few vases give every way that a link's can be like the open one, a kept one or the first.
test "whatever the link, changing its vase keeps all that you had, and Undo takes it all back" {
  set_time_limit(240s)
  (first, ann, bea) = (Design {}, named("Ann"), named("Bea"))
  shelves: List<(Design, List<Design>)> = [
    (first, []),
    (first, [ann]),
    (ann, [bea, first, ann, bea]),
  ]
  (open, kept) = each(shelves)
  sent = each(first, ann, bea, named("Cy"))
  tab = open_saved(shelf_text(open, kept), link_to(sent))
  tab.click("Craggy")
  had: List<Design> = if open == first { kept } else { [open] + kept }
  expect tab.stored(:unsent, "shelf") == shelf_text(craggy(sent), had)
  while tab.is_enabled("Undo") { tab.click("Undo") }
  expect tab.stored(:unsent, "shelf") == shelf_text(open, kept)
}
