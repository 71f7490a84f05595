import codec
import json
import sha256
import test_tabs { BrowserTab, css, open_blank_tab, open_tab, role, wait }
import ./design { Design }
import ./looking { dowel_shown, menu, tube_shown }
import ./samples { craggy, link_to, link_with, named, shelf_text, shelf_with, titles_for }
import ./shelf { Damage, Fate, damaged_shelf }
import ./visiting { copy_address, hold_flower, open_page, open_saved }

with test_tabs

test "Undo takes back one gesture at a time, and Redo repeats it" {
  tab = open_page()
  expect tab.is_disabled("Undo") and tab.is_disabled("Redo")
  tab.type("Name", "Ada")
  tab.type("Throat", "10")
  tab.type("Throat", "20")
  tab.click("Undo")
  expect tab.value("Throat") == "10"
  tab.press("ctrl+z")
  expect tab.value("Throat") == "0" and tab.value("Name") == "Ada"
  tab.click("Undo")
  expect tab.value("Name") == "" and tab.is_disabled("Undo")
  tab.click("Redo")
  tab.press("ctrl+shift+z")
  expect tab.value("Name") == "Ada" and tab.value("Throat") == "10"
}

test "choosing the same preset twice is one step" {
  tab = open_page()
  tab.click("Full")
  tab.click("Full")
  tab.click("Undo")
  expect tab.attribute("Roman", "aria-pressed") == "true" and tab.is_disabled("Undo")
}

test "the design outlasts a reload" {
  tab = open_page()
  tab.type("Name", "Zoë")
  tab.type("Nose tilt", "33")
  tab.reload()
  expect tab.value("Name") == "Zoë" and tab.value("Nose tilt") == "33"
}

// A test can't kill its browser.
test "the design is saved in the one area that outlasts a crash" {
  tab = open_page()
  tab.type("Name", "Ada")
  expect (tab.stored(:unsent, "shelf") else "").contains(`"name":"Ada"`)
}

test "the dials still work when nothing can be saved" {
  tab = open_page()
  tab.set_storage_full(true)
  tab.click("Craggy")
  expect tab.value("Chin jut") == "50"
}

test "two tabs share a design, and neither can undo the other's work" {
  (one, other) = (open_page(), open_page())
  one.type("Throat", "10")
  other.type("Nose tilt", "33")
  expect one.value("Nose tilt") == "33" and other.value("Throat") == "10"
  expect one.is_disabled("Undo")
}

// Opens a link to Ada's vase in a browser that has Bo's saved.
fn open_shared() -> BrowserTab {
  sender = open_page()
  sender.type("Name", "Ada")
  link = copy_address(sender)
  tab = open_tab("/", browser: "friend")
  tab.type("Name", "Bo")
  tab.visit(link)
  expect tab.value("Name") == "Ada" and tab.is_visible("A shared vase")
  tab
}

test "looking at a shared vase leaves your own alone" {
  tab = open_shared()
  tab.reload()
  tab.click("Back to mine")
  expect tab.value("Name") == "Bo" and not tab.is_visible("A shared vase")
}

test "changing a shared vase makes it yours, and Undo goes back to your old one" {
  tab = open_shared()
  tab.type("Throat", "10")
  expect tab.value("Name") == "Ada" and tab.value("Throat") == "10"
  expect not tab.is_visible("A shared vase")
  tab.click("Undo")
  expect tab.value("Name") == "Ada" and tab.value("Throat") == "0"
  tab.click("Undo")
  expect tab.value("Name") == "Bo"
}

test "choosing the paper for a shared vase doesn't cost you your own" {
  tab = open_shared()
  tab.click(role(:tab, "Slices"))
  tab.click("US Letter")
  tab.reload()
  tab.click("My other vases")
  tab.click("Bo and Second face · Cobalt, 180 mm")
  expect tab.value("Name") == "Bo"
}

// The first name on each vase that the page can still open. Each is opened in turn.
fn names_kept(tab: BrowserTab) -> List<Text> {
  tab.click(css("[role=tab]:first-of-type"))
  var names: List<Text> = [tab.value("Name")]
  while tab.is_visible("My other vases") {
    tab.click("My other vases")
    others = tab.texts(css(".kept .open"))
    tab.click(others[others.size - 1])
    names.push(tab.value("Name"))
    if names.size > others.size { break }
  }

  names.sorted()
}

type Control = dial | preset | glaze | cardboard
type Parting = reload | new_tab | change_in_other_tab

fn use(control: Control, tab: BrowserTab) {
  match control {
    :dial => tab.type("Throat", "10")
    :preset => tab.click("Craggy")
    :glaze => for target in [role(:tab, "Vase"), "Honey"] { tab.click(target) }
    :cardboard => {
      tab.click(role(:tab, "Slices"))
      tab.type("Cardboard thickness", "6000")
    }
  }
}

test "every vase that you've worked on can be opened again, once Undo has forgotten it" {
  set_time_limit(240s)
  (control, parting) = (each(Control.all), each(Parting.all))
  var tab = open_page()
  tab.type("Name", "Ada")
  for name in ["Bo", "Cy"] {
    tab.visit(link_to(named(name)))
    use(control, tab)
  }

  match parting {
    :reload => tab.reload()
    :new_tab => tab = open_page()
    :change_in_other_tab => open_page().type("Nose tilt", "33")
  }

  expect tab.is_disabled("Undo")
  expect names_kept(tab) == ["Ada", "Bo", "Cy"]
}

test "someone with no vase of their own has none put aside" {
  tab = open_page(link_to(Design { glaze: :honey }))
  tab.type("Throat", "10")
  expect tab.value("Throat") == "10" and not tab.is_visible("My other vases")
}

test "a design that an earlier version saved is still there, and can be changed" {
  tab = open_blank_tab()
  tab.store(:local, "design", `{"first":{"name":"Ada","face":{"throat":7}}}`)
  tab.visit("/")
  tab.type("Nose tilt", "33")
  tab.reload()
  expect ["Name", "Throat", "Nose tilt"].map(label => tab.value(label)) == ["Ada", "7", "33"]
}

test "a damaged link says so" {
  tab = open_page("/#eyJmaXJzdCI6")
  expect tab.is_visible("That link is damaged, so this is your own vase.")
}

const lost_notice: Text = "Your saved vases couldn’t be read, so this is a new one."

test "saved vases that can't be read say so, and are left as they are" {
  tab = open_page()
  expect not tab.is_visible(lost_notice)
  tab.type("Throat", "10")
  tab.reload()
  expect not tab.is_visible(lost_notice)
  damaged = (tab.stored(:unsent, "shelf") else "").replace(`"throat":10`, `"throat":99`)
  tab.store(:unsent, "shelf", damaged, is_heard: false)
  tab.reload()
  expect tab.is_visible(lost_notice) and tab.attribute("Roman", "aria-pressed") == "true"
  expect tab.stored(:unsent, "shelf") == damaged
}

const short_notice: Text = "Your saved vases couldn’t be read."
const some_lost_notice: Text = "Some of your saved vases couldn’t be read."
const good_design = `{"first":{"name":"Ada","face":{}}}`
const bad_design = `{"first":{"name":"Ada","face":{"throat":99}}}`
const good_shelf = `{"current":{"first":{"name":"Bo","face":{}}},"others":[]}`

fn notices(tab: BrowserTab) -> List<Text> {
  [lost_notice, short_notice, some_lost_notice].filter(notice => tab.is_visible(notice))
}

// The design that an earlier version saved only counts until there's a shelf.
test "whatever was saved, the page either opens it or says that it couldn't, and changes none of it" {
  set_time_limit(240s)
  cases: List<(Text?, Text?, Text, List<Text>)> = [
    (none, none, "", []),
    (none, good_design, "Ada", []),
    (none, bad_design, "", [lost_notice]),
    (good_shelf, none, "Bo", []),
    (good_shelf, bad_design, "Bo", []),
    (good_shelf.replace("[]", "[{bad_design}]"), none, "Bo", [some_lost_notice]),
    (good_shelf.replace("[]", "7"), none, "Bo", [some_lost_notice]),
    ("\{\"others\":[{good_design}]}", good_design, "", [some_lost_notice]),
    (shelf_with(bad_design, [bad_design]), good_design, "Ada", [short_notice]),
    (good_shelf.first_bytes(30), none, "", [lost_notice]),
    ("", none, "", [lost_notice]),
    ("null", bad_design, "", [lost_notice]),
    ("[]", good_design, "Ada", [short_notice]),
  ]
  (shelf_saved, design_saved, name, expected) = each(cases)
  tab = open_page()
  tab.store(:unsent, "shelf", shelf_saved, is_heard: false)
  tab.store(:local, "design", design_saved, is_heard: false)
  tab.reload()
  expect tab.value("Name") == name and notices(tab) == expected
  expect tab.stored(:unsent, "shelf") == shelf_saved
    and tab.stored(:local, "design") == design_saved
}

test "vases that another tab makes unreadable say so, until that's dismissed" {
  tab = open_page()
  tab.type("Name", "Ada")
  tab.store(:unsent, "shelf", "[]")
  wait(1m)
  expect notices(tab) == [lost_notice]
  tab.click("Dismiss")
  tab.type("Name", "Bo")
  expect notices(tab) == []
}

test "a shared vase isn't called new, but doesn't hide that yours couldn't be read" {
  tab = open_page(link_to(Design { glaze: :honey }))
  tab.store(:unsent, "shelf", "[]", is_heard: false)
  tab.reload()
  expect notices(tab) == [short_notice]
  tab.click("Back to mine")
  expect tab.is_visible(lost_notice)
}

test "the tube outlasts a reload, goes in a link, and is remembered while it's switched off" {
  tab = open_page()
  hold_flower(tab, 20, 75)
  tab.reload()
  expect tube_shown(tab) == ("20", "75")
  expect tube_shown(open_tab(copy_address(tab), browser: "friend")) == ("20", "75")

  // This is the digest of the first design's file, from before there were tubes.
  tab.click("Hold a flower")
  tab.click(role(:tab, "Slices"))
  tab.click("Save as SVG")
  expect codec.hex(sha256.sha256(tab.downloads()[0].text()))
    == "4ce2ad31de69da240b2960ea186213485320b5ffb58d548abf3c21356db91b25"
  tab.click("Undo")
  expect tube_shown(tab) == ("20", "75")
  tab.click("Redo")
  tab.reload()
  expect tube_shown(tab) is none
  tab.click("Hold a flower")
  expect tube_shown(tab) == ("20", "75")
}

test "the switch and each of the tube's sizes are a step for Undo" {
  tab = open_page()
  hold_flower(tab, 20, 75)
  steps: List<(Text, Text)?> = [("20", "100"), ("16", "100"), none]
  for expected in steps {
    tab.click("Undo")
    expect tube_shown(tab) == expected
  }

  expect tab.is_disabled("Undo")
}

const tubeless_design = `{"first":{"name":"Ada","face":{"throat":7}},"second":{"name":"","face":{}},"proportions":{"height_mm":150,"spacing":55},"glaze":"honey","thickness":3000,"paper":"a4"}`

test "links and saved vases from before there were tubes open with the switch off" {
  tab = open_page(link_with(tubeless_design))
  expect tab.value("Name") == "Ada" and tube_shown(tab) is none
  others = ["Bo", "Cy"].map(name => tubeless_design.replace("Ada", name))
  tab.store(:unsent, "shelf", shelf_with(tubeless_design, others), is_heard: false)
  tab.click("Back to mine")
  tab.reload()
  expect tube_shown(tab) is none and tab.value("Height") == "150" and notices(tab) == []
  expect names_kept(tab) == ["Ada", "Bo", "Cy"] and tube_shown(tab) is none
}

test "a link whose tube is out of range is damaged" {
  size = each(`"width_mm":26`, `"length_mm":49`)
  tab = open_page(link_with("\{\"holds_flower\":true,\"tube\":\{{size}}}"))
  expect tab.is_visible("That link is damaged, so this is your own vase.")
  expect tube_shown(tab) is none
}

test "the dowel outlasts a reload, goes in a link, and is a step for Undo" {
  tab = open_page()
  expect dowel_shown(tab) == "6 mm"
  tab.type("Dowel width", "95")
  tab.reload()
  expect dowel_shown(tab) == "9.5 mm"
  expect dowel_shown(open_tab(copy_address(tab), browser: "friend")) == "9.5 mm"
  tab.type("Dowel width", "40")
  tab.click("Undo")
  expect dowel_shown(tab) == "9.5 mm"
  tab.click("Redo")
  expect dowel_shown(tab) == "4 mm"
}

test "links and saved vases from before the dowel had a width open at 6 mm" {
  older = tubeless_design.replace(
    `"a4"`,
    `"a4","holds_flower":true,"tube":{"width_mm":20,"length_mm":75}`,
  )
  tab = open_page(link_with(older))
  expect tab.value("Name") == "Ada" and dowel_shown(tab) == "6 mm"
  others = ["Bo", "Cy"].map(name => older.replace("Ada", name))
  tab.store(:unsent, "shelf", shelf_with(older, others), is_heard: false)
  tab.click("Back to mine")
  tab.reload()
  expect dowel_shown(tab) == "6 mm" and tube_shown(tab) == ("20", "75") and notices(tab) == []
  expect names_kept(tab) == ["Ada", "Bo", "Cy"] and dowel_shown(tab) == "6 mm"
}

test "a link whose dowel is out of range is damaged" {
  tab = open_page(link_with("\{\"dowel\":\{\"width_tenths\":{each(29, 131)}}}"))
  expect tab.is_visible("That link is damaged, so this is your own vase.")
  expect dowel_shown(tab) == "6 mm"
}

test "changing a link to your own vase keeps that vase as it was" {
  tab = open_page()
  tab.type("Name", "Ann")
  tab.visit(copy_address(tab))
  tab.click("Craggy")
  tab.reload()
  expect tab.attribute("Craggy", "aria-pressed") == "true" and menu(tab) == titles_for(["Ann"])
  tab.click("My other vases")
  tab.click(css(".kept .open"))
  expect tab.value("Name") == "Ann" and tab.attribute("Roman", "aria-pressed") == "true"
}

test "changing a link to a kept vase keeps that too, in its place" {
  (ann, bea, cy) = (named("Ann"), named("Bea"), named("Cy"))
  tab = open_saved(shelf_text(ann, [bea, cy]), link_to(bea))
  tab.click("Craggy")
  tab.reload()
  expect menu(tab) == titles_for(["Ann", "Bea", "Cy"])
  expect tab.stored(:unsent, "shelf") == shelf_text(craggy(bea), [ann, bea, cy])
}

// These few vases give every way that a link's can be like the open one, a kept one or the first.
test "whatever the link, changing its vase keeps all that you had, and Undo takes it all back" {
  set_time_limit(240s)
  (first, ann, bea) = (Design {}, named("Ann"), named("Bea"))
  shelves: List<(Design, List<Design>)> = [
    (first, []),
    (first, [ann]),
    (ann, [bea, first, ann, bea]),
  ]
  (open, kept) = each(shelves)
  linked = each(first, ann, bea, named("Cy"))
  tab = open_saved(shelf_text(open, kept), link_to(linked))
  tab.click("Craggy")
  had: List<Design> = if open == first { kept } else { [open] + kept }
  expect tab.stored(:unsent, "shelf") == shelf_text(craggy(linked), had)
  while tab.is_enabled("Undo") { tab.click("Undo") }
  expect tab.stored(:unsent, "shelf") == shelf_text(open, kept)
}

test "a vase that's opened from the menu leaves it, and changing it keeps no copy" {
  (ann, bea, cy) = (named("Ann"), named("Bea"), named("Cy"))
  tab = open_saved(shelf_text(ann, [bea, cy]))
  tab.click("My other vases")
  tab.click(bea.title())
  tab.click("Craggy")
  expect tab.stored(:unsent, "shelf") == shelf_text(craggy(bea), [ann, cy])
}

// Ann's vase is open, and one of the six is 999 mm tall.
fn six_with_damage_to(name: Str) -> Text {
  whole = shelf_text(named("Ann"), ["Bea", "Cy", "Di", "Ed", "Flo"].map(it => named(it)))
  sound = json.encode(named(name))
  whole.replace(sound, sound.replace(`"height_mm":180`, `"height_mm":999`))
}

test "one damaged vase leaves the others in the menu, before and after the next change" {
  text = six_with_damage_to("Di")
  tab = open_saved(text)
  expect tab.value("Name") == "Ann" and menu(tab) == titles_for(["Bea", "Cy", "Ed", "Flo"])
  wait(1m)
  expect notices(tab) == [some_lost_notice] and tab.stored(:unsent, "shelf") == text
  tab.click("Craggy")
  expect notices(tab) == [some_lost_notice]
  tab.click("Dismiss")
  expect notices(tab) == []
  tab.reload()
  expect menu(tab) == titles_for(["Bea", "Cy", "Ed", "Flo"]) and notices(tab) == []
}

test "if the open vase is damaged, the page starts a new one, with the rest in the menu" {
  text = six_with_damage_to("Ann")
  tab = open_saved(text)
  expect tab.value("Name") == "" and tab.attribute("Roman", "aria-pressed") == "true"
  expect menu(tab) == titles_for(["Bea", "Cy", "Di", "Ed", "Flo"])
    and notices(tab) == [some_lost_notice]
  tab.store(:unsent, "shelf", text.first_bytes(10), is_heard: false)
  tab.reload()
  expect menu(tab) == [] and notices(tab) == [lost_notice]
}

test "sound vases are saved again, between every kind of damage, and the damaged text is put aside" {
  set_time_limit(120s)
  damaged = Damage.all.map(damage => Fate.damaged(damage)) + [Fate.null]
  (open, kept) =
    (each(Fate.sound, Fate.null), each(damaged, damaged.flat_map(fate => [fate, :sound])))
  (text, sound) = damaged_shelf(open, kept)
  (notice, aside) = if open == :sound or not sound.is_empty() {
    (some_lost_notice, "shelf.replaced")
  } else {
    (lost_notice, "shelf.unread")
  }

  tab = open_saved(text)
  expect notices(tab) == [notice] and tab.stored(:unsent, "shelf") == text
  tab.click("Craggy")
  changed = craggy(if open == :sound { named("Ann") } else { Design {} })
  expect tab.stored(:unsent, "shelf") == shelf_text(changed, sound)
  expect tab.stored(:unsent, aside) == text
}

test "changing a link's vase keeps what's left of a damaged shelf, and so does Undo" {
  tab = open_saved(six_with_damage_to("Di"), link_to(named("Bea")))
  expect notices(tab) == [some_lost_notice]
  tab.click("Craggy")
  expect menu(tab) == titles_for(["Ann", "Bea", "Cy", "Ed", "Flo"])
    and tab.count(css(".toast")) == 1
  for _ in 0..2 { tab.click("Undo") }
  expect tab.value("Name") == "Ann" and menu(tab) == titles_for(["Bea", "Cy", "Ed", "Flo"])
}

test "every tab follows a shelf that's damaged while it's open, and a change in one mends both" {
  (one, other) = (open_page(), open_page())
  one.type("Throat", "10")
  one.store(:unsent, "shelf", six_with_damage_to("Di"))
  expect menu(one) == titles_for(["Bea", "Cy", "Ed", "Flo"]) and one.is_disabled("Undo")
  one.store(:unsent, "shelf", six_with_damage_to("Cy"))
  expect menu(one) == titles_for(["Bea", "Di", "Ed", "Flo"]) and notices(one) == [some_lost_notice]
  other.click("My other vases")
  other.click("Remove {named("Ed").title()}")
  for tab in [one, other] {
    expect tab.value("Name") == "Ann" and menu(tab) == titles_for(["Bea", "Di", "Flo"])
  }
}

test "Undo and Redo are off while a link's vase shows, and come back with your own" {
  tab = open_page()
  tab.type("Throat", "10")
  tab.type("Throat", "20")
  tab.click("Undo")
  tab.visit(link_to(named("Bea")))
  expect tab.is_disabled("Undo") and tab.is_disabled("Redo")
  before = tab.stored(:unsent, "shelf")
  tab.press_in("Throat", "ctrl+z")
  expect tab.value("Name") == "Bea" and tab.is_visible("A shared vase")
  expect tab.stored(:unsent, "shelf") == before
  tab.click("Back to mine")
  expect tab.value("Throat") == "10" and tab.is_enabled("Undo") and tab.is_enabled("Redo")
  tab.click("Redo")
  expect tab.value("Throat") == "20"
}

test "opening a kept vase takes its copies off the menu, and one Undo puts them back" {
  (ann, bea, cy) = (named("Ann"), named("Bea"), named("Cy"))
  tab = open_saved(shelf_text(ann, [bea, cy, bea]))
  tab.click("My other vases")
  tab.click("{bea.title()} (2)")
  expect tab.value("Name") == "Bea" and menu(tab) == titles_for(["Ann", "Cy"])
  tab.click("Undo")
  expect tab.value("Name") == "Ann" and menu(tab) == [bea.title(), cy.title(), "{bea.title()} (2)"]
}
