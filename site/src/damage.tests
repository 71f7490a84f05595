// What the page does when the saved vases can't all be read.
import json
import test_tabs { css, wait }
import ./design { Design }
import ./looking { lost_notice, menu, notices, short_notice, some_lost_notice }
import ./samples { craggy, link_to, named, shelf_text, shelf_with, titles_for }
import ./shelf { Damage, Fate, damaged_shelf }
import ./visiting { open_page, open_saved }

with test_tabs

const good_design = `{"first":{"name":"Ada","face":{}}}`
const bad_design = `{"first":{"name":"Ada","face":{"throat":99}}}`
const good_shelf = `{"current":{"first":{"name":"Bo","face":{}}},"others":[]}`

test "saved vases that can't be read say so, and are left as they are" {
  tab = open_page()
  expect not tab.is_visible(lost_notice)
  tab.type("Throat", "10")
  tab.reload()
  expect not tab.is_visible(lost_notice)
  damaged = (tab.stored(:unsent, "shelf") else "").replace(`"throat":10`, `"throat":99`)
  tab.store(:unsent, "shelf", damaged, is_heard: false)
  tab.reload()
  expect tab.is_visible(lost_notice) and tab.attribute("Roman", "aria-pressed") == "true"
  expect tab.stored(:unsent, "shelf") == damaged
}

// The design that an earlier version saved only counts until there's a shelf.
test "whatever was saved, the page either opens it or says that it couldn't, and changes none of it" {
  set_time_limit(240s)
  cases: List<(Text?, Text?, Text, List<Text>)> = [
    (none, none, "", []),
    (none, good_design, "Ada", []),
    (none, bad_design, "", [lost_notice]),
    (good_shelf, none, "Bo", []),
    (good_shelf, bad_design, "Bo", []),
    (good_shelf.replace("[]", "[{bad_design}]"), none, "Bo", [some_lost_notice]),
    (good_shelf.replace("[]", "7"), none, "Bo", [some_lost_notice]),
    ("\{\"others\":[{good_design}]}", good_design, "", [some_lost_notice]),
    (shelf_with(bad_design, [bad_design]), good_design, "Ada", [short_notice]),
    (good_shelf.first_bytes(30), none, "", [lost_notice]),
    ("", none, "", [lost_notice]),
    ("null", bad_design, "", [lost_notice]),
    ("[]", good_design, "Ada", [short_notice]),
  ]
  (shelf_saved, design_saved, name, expected) = each(cases)
  tab = open_page()
  tab.store(:unsent, "shelf", shelf_saved, is_heard: false)
  tab.store(:local, "design", design_saved, is_heard: false)
  tab.reload()
  expect tab.value("Name") == name and notices(tab) == expected
  expect tab.stored(:unsent, "shelf") == shelf_saved
    and tab.stored(:local, "design") == design_saved
}

test "vases that another tab makes unreadable say so, until that's dismissed" {
  set_time_limit(120s)
  tab = open_page()
  tab.type("Name", "Ada")
  tab.store(:unsent, "shelf", "[]")
  wait(1m)
  expect notices(tab) == [lost_notice]
  tab.click("Dismiss")
  tab.type("Name", "Bo")
  expect notices(tab) == []
}

test "a shared vase isn't called new, but doesn't hide that yours couldn't be read" {
  tab = open_page(link_to(Design { glaze: :honey }))
  tab.store(:unsent, "shelf", "[]", is_heard: false)
  tab.reload()
  expect notices(tab) == [short_notice]
  tab.click("Back to mine")
  expect tab.is_visible(lost_notice)
}

// Ann's vase is open, and one of the six is 999 mm tall.
fn six_with_damage_to(name: Str) -> Text {
  whole = shelf_text(named("Ann"), ["Bea", "Cy", "Di", "Ed", "Flo"].map(it => named(it)))
  sound = json.encode(named(name))
  whole.replace(sound, sound.replace(`"height_mm":180`, `"height_mm":999`))
}

test "one damaged vase leaves the others in the menu, before and after the next change" {
  set_time_limit(120s)
  text = six_with_damage_to("Di")
  tab = open_saved(text)
  expect tab.value("Name") == "Ann" and menu(tab) == titles_for(["Bea", "Cy", "Ed", "Flo"])
  wait(1m)
  expect notices(tab) == [some_lost_notice] and tab.stored(:unsent, "shelf") == text
  tab.click("Craggy")
  expect notices(tab) == [some_lost_notice]
  tab.click("Dismiss")
  expect notices(tab) == []
  tab.reload()
  expect menu(tab) == titles_for(["Bea", "Cy", "Ed", "Flo"]) and notices(tab) == []
}

test "if the open vase is damaged, the page starts a new one, with the rest in the menu" {
  text = six_with_damage_to("Ann")
  tab = open_saved(text)
  expect tab.value("Name") == "" and tab.attribute("Roman", "aria-pressed") == "true"
  expect menu(tab) == titles_for(["Bea", "Cy", "Di", "Ed", "Flo"])
    and notices(tab) == [some_lost_notice]
  tab.store(:unsent, "shelf", text.first_bytes(10), is_heard: false)
  tab.reload()
  expect menu(tab) == [] and notices(tab) == [lost_notice]
}

test "sound vases are saved again, between every kind of damage, and the damaged text is put aside" {
  set_time_limit(120s)
  damaged = Damage.all.map(damage => Fate.damaged(damage)) + [Fate.null]
  (open, kept) =
    (each(Fate.sound, Fate.null), each(damaged, damaged.flat_map(fate => [fate, :sound])))
  (text, sound) = damaged_shelf(open, kept)
  (notice, aside) = if open == :sound or not sound.is_empty() {
    (some_lost_notice, "shelf.replaced")
  } else {
    (lost_notice, "shelf.unread")
  }

  tab = open_saved(text)
  expect notices(tab) == [notice] and tab.stored(:unsent, "shelf") == text
  tab.click("Craggy")
  changed = craggy(if open == :sound { named("Ann") } else { Design {} })
  expect tab.stored(:unsent, "shelf") == shelf_text(changed, sound)
  expect tab.stored(:unsent, aside) == text
}

test "changing a link's vase keeps what's left of a damaged shelf, and so does Undo" {
  tab = open_saved(six_with_damage_to("Di"), link_to(named("Bea")))
  expect notices(tab) == [some_lost_notice]
  tab.click("Craggy")
  expect menu(tab) == titles_for(["Ann", "Bea", "Cy", "Ed", "Flo"])
    and tab.count(css(".toast")) == 1
  for _ in 0..2 { tab.click("Undo") }
  expect tab.value("Name") == "Ann" and menu(tab) == titles_for(["Bea", "Cy", "Ed", "Flo"])
}

test "every tab follows a shelf that's damaged while it's open, and a change in one mends both" {
  (one, other) = (open_page(), open_page())
  one.type("Throat", "10")
  one.store(:unsent, "shelf", six_with_damage_to("Di"))
  expect menu(one) == titles_for(["Bea", "Cy", "Ed", "Flo"]) and one.is_disabled("Undo")
  one.store(:unsent, "shelf", six_with_damage_to("Cy"))
  expect menu(one) == titles_for(["Bea", "Di", "Ed", "Flo"]) and notices(one) == [some_lost_notice]
  other.click("My other vases")
  other.click("Remove {named("Ed").title()}")
  for tab in [one, other] {
    expect tab.value("Name") == "Ann" and menu(tab) == titles_for(["Bea", "Di", "Flo"])
  }
}
