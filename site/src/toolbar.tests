import test_tabs { BrowserTab, css, role }
import ./design { Design, Person }
import ./face { Face }
import ./looking { are_apart, menu }
import ./presets { Preset }
import ./profile { profile_of }
import ./samples { craggy, link_to, named, shelf_text, title_for, titles_for }
import ./visiting { open_page, open_saved }

with test_tabs

const title = "Ada and Bo · Cobalt, 180 mm"

// Ada adjusts each of four links from Bo.
fn open_after_four_rounds() -> BrowserTab {
  tab = open_page()
  for preset in [Preset.even, Preset.full, Preset.craggy, Preset.button] {
    design = Design {
      first: Person { name: "Ada", face: Preset.roman.face() },
      second: Person { name: "Bo", face: preset.face() },
    }

    tab.visit(link_to(design))
    tab.type("Nose tilt", "33")
  }

  tab
}

test "kept vases with the same title are numbered" {
  tab = open_after_four_rounds()
  expect menu(tab) == [title, "{title} (2)", "{title} (3)"]
}

// Whether every corner of a picture's path is on this face's profile, from the throat to the crown.
fn is_picture_of(path: Str, face: Face) -> Bool {
  profile = profile_of(face)
  corners = path.split_text(" L ").list()[1..]
  for i, corner in corners {
    (words, point) = (corner.words().list(), profile.point(3 * i))
    if words[..2] != [point.back.to_fixed(0), point.down.to_fixed(0)] { return false }
  }

  corners.size == 150
}

// The presets that each line of the menu shows, as in "Roman Full". Any other face is "Another".
fn pictured(tab: BrowserTab) -> List<Text> {
  tab.click("My other vases")
  found = List.filled_by(tab.count(css(".kept")), line => {
    [1, 2]
      .map(place => {
        picture = css(".kept:nth-of-type({line + 1}) .cameo:nth-of-type({place}) path")
        path = tab.attribute(picture, "d") else ""
        Preset.all.first_where(preset => is_picture_of(path, preset.face()))?.label else "Another"
      })
      .join(" ")
  })

  tab.press("escape")
  found
}

test "each line shows its own two profiles, whichever they are" {
  pairs = Preset.all.flat_map(first => Preset.all.map(second => (first, second)))
  kept = pairs.map(((first, second)) => Design {
    first: Person { face: first.face() },
    second: Person { face: second.face() },
  })

  tab = open_saved(shelf_text(Design {}, kept))
  expect pictured(tab) == pairs.map(((first, second)) => "{first.label} {second.label}")
}

fn remove_line(tab: BrowserTab, label: Str) {
  tab.click("My other vases")
  tab.click("Remove {label}")
}

test "removing a kept vase is one step, which outlasts a reload, and the menu goes with the last" {
  set_time_limit(120s)
  tab = open_after_four_rounds()
  remove_line(tab, "{title} (2)")
  expect menu(tab) == [title, "{title} (2)"] and pictured(tab) == ["Another Craggy", "Another Even"]
  expect tab.is_visible("Removed that vase. Undo puts it back.") and tab.value("Nose tilt") == "33"
  tab.click(role(:tab, "Bo"))
  expect tab.attribute("Button", "aria-pressed") == "true"

  tab.click("Undo")
  expect menu(tab) == [title, "{title} (2)", "{title} (3)"]
  expect pictured(tab) == ["Another Craggy", "Another Full", "Another Even"]
  tab.click("Redo")
  tab.reload()
  expect pictured(tab) == ["Another Craggy", "Another Even"]

  for _ in 0..2 { remove_line(tab, title) }
  expect not tab.is_visible("My other vases") and tab.value("Nose tilt") == "33"
}

test "of two kept vases that are exactly alike, only the chosen one goes" {
  tab = open_saved(shelf_text(Design {}, ["Ada", "Bo", "Ada"].map(name => named(name))))
  remove_line(tab, "{title_for("Ada")} (2)")
  expect menu(tab) == titles_for(["Ada", "Bo"])
}

test "a kept vase can be removed by touch or by keyboard, and isn't opened" {
  tab = open_saved(shelf_text(Design {}, [named("Ada"), named("Bo")]))
  tab.tap("My other vases")
  tab.tap("Remove {title_for("Ada")}")
  expect menu(tab) == [title_for("Bo")]
  tab.press_in("My other vases", "enter")
  tab.press("down")
  expect tab.is_focused("Remove {title_for("Bo")}")
  tab.press("enter")
  expect not tab.is_visible("My other vases") and tab.value("Name") == ""
  tab.press("ctrl+z")
  expect menu(tab) == [title_for("Bo")]
}

test "a vase that one tab removes stays removed, whatever another goes on to do" {
  one = open_saved(shelf_text(Design {}, ["Ada", "Bo", "Cy"].map(name => named(name))))
  other = open_page()
  other.type("Throat", "10")
  other.click("My other vases")
  remove_line(one, title_for("Ada"))
  other.click("Remove {title_for("Bo")}")
  expect one.is_disabled("Undo")
  one.type("Throat", "20")
  expect other.is_disabled("Undo") and other.value("Throat") == "20"
  for tab in [one, other] { expect menu(tab) == [title_for("Cy")] }
}

test "a menu that's longer than a phone's screen scrolls to its last vase" {
  tab = open_saved(shelf_text(Design {}, List.filled_by(30, i => named("Ada {i}"))))
  tab.resize(320, 600)
  tab.click("My other vases")
  expect are_apart(tab.bounding_boxes(css(".kept .cameo, .kept .remove")))
  tab.click("Remove {title_for("Ada 29")}")
  expect menu(tab) == List.filled_by(29, i => title_for("Ada {i}"))
}

test "a vase that's opened from the menu leaves it, and changing it keeps no copy" {
  (ann, bea, cy) = (named("Ann"), named("Bea"), named("Cy"))
  tab = open_saved(shelf_text(ann, [bea, cy]))
  tab.click("My other vases")
  tab.click(bea.title())
  tab.click("Craggy")
  expect tab.stored(:unsent, "shelf") == shelf_text(craggy(bea), [ann, cy])
}

test "opening a kept vase takes its copies off the menu, and one Undo puts them back" {
  (ann, bea, cy) = (named("Ann"), named("Bea"), named("Cy"))
  tab = open_saved(shelf_text(ann, [bea, cy, bea]))
  tab.click("My other vases")
  tab.click("{bea.title()} (2)")
  expect tab.value("Name") == "Bea" and menu(tab) == titles_for(["Ann", "Cy"])
  tab.click("Undo")
  expect tab.value("Name") == "Ann" and menu(tab) == [bea.title(), cy.title(), "{bea.title()} (2)"]
}
