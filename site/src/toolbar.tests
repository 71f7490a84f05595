import json
import test_tabs { BrowserTab, css, role }
import ./design { Design, Person }
import ./face { Face }
import ./links
import ./looking { open_page }
import ./presets { Preset }
import ./profile { profile_of }

with test_tabs

const title = "Ada and Bo · Cobalt, 180 mm"

// Ada adjusts each of four links from Bo.
fn open_after_four_rounds() -> BrowserTab {
  tab = open_page()
  for preset in [Preset.even, Preset.full, Preset.craggy, Preset.button] {
    design = Design {
      first: Person { name: "Ada", face: Preset.roman.face() },
      second: Person { name: "Bo", face: preset.face() },
    }

    tab.visit("/#{links.fragment_for(design)}")
    tab.type("Nose tilt", "33")
  }

  tab
}

test "kept vases with the same title are numbered" {
  tab = open_after_four_rounds()
  tab.click("My other vases")
  expect tab.texts(role(:menuitem)) == [title, "{title} (2)", "{title} (3)"]
}

fn open_with_kept(kept: [Design]) -> BrowserTab {
  tab = open_page()
  tab.store(
    :unsent,
    "shelf",
    `{"current":{},"others":[` + kept.map(it => json.encode(it)).join(",") + "]}",
  )
  tab
}

// Whether every corner of a picture's path is on this face's profile, from the throat to the crown.
fn is_picture_of(path: Str, face: Face) -> Bool {
  profile = profile_of(face)
  corners = path.split_text(" L ").list()[1..]
  for i, corner in corners {
    (words, point) = (corner.words().list(), profile.point(3 * i))
    if words[..2] != [point.back.to_fixed(0), point.down.to_fixed(0)] { return false }
  }

  corners.size == 150
}

// The presets that each line of the open menu shows, as in "Roman Full".
fn pictured(tab: BrowserTab) -> List<Text> {
  List.filled_by(tab.count(css(".kept")), line => {
    [1, 2]
      .map(place => {
        picture = css(".kept:nth-of-type({line + 1}) .cameo:nth-of-type({place}) path")
        path = tab.attribute(picture, "d") else ""
        Preset.all.first_where(preset => is_picture_of(path, preset.face()))?.label else "Another"
      })
      .join(" ")
  })
}

test "each line shows its own two profiles, whichever they are" {
  pairs = Preset.all.flat_map(first => Preset.all.map(second => (first, second)))
  tab = open_with_kept(pairs.map(((first, second)) => Design {
    first: Person { face: first.face() },
    second: Person { face: second.face() },
  }))

  tab.click("My other vases")
  expect pictured(tab) == pairs.map(((first, second)) => "{first.label} {second.label}")
}
