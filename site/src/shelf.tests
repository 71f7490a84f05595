import ./design { Design }
import ./samples { named, shelf_with }

// Each of these leaves the text as JSON, so the vases can still be told apart.
pub table Damage | from: Str         | to: Str {
  too_tall       | `"height_mm":180` | `"height_mm":999`
  huge_number    | `"height_mm":180` | `"height_mm":1e999`
  wrong_type     | `"throat":0`      | `"throat":[[null]]`
  new_glaze      | `"cobalt"`        | `"tenmoku"`
  no_face        | `"face"`          | `"fact"`
  long_name      | `"name":"`        | `"name":"` + "W".repeat(97)
}

// A vase is sound, or is damaged in one way, or is something else altogether.
pub type Fate = sound | damaged(Damage) | null

fn text_after(fate: Fate, name: Str) -> Text {
  text = json.encode(named(name))
  match fate {
    :sound => text
    :damaged(damage) => text.replace(damage.from, damage.to)
    :null => "null"
  }
}

// Gives the saved text, in which Ann's vase is open and the others are numbered, and then those of
// the others that are sound.
pub fn damaged_shelf(open: Fate, kept: [Fate]) -> (Text, List<Design>) {
  others = List.filled_by(kept.size, i => text_after(kept[i], "{i}"))
  var sound = List<Design>()
  for i, fate in kept {
    if fate == :sound { sound.push(named("{i}")) }
  }

  (shelf_with(text_after(open, "Ann"), others), sound)
}

test "whichever vases are damaged, and however, all the rest are read in order" (
  open: Fate,
  kept: List<Fate>,
) {
  (text, sound) = damaged_shelf(open, kept)
  expected: Reading? = if open == :sound {
    Reading {
      shelf: Shelf { current: named("Ann"), others: sound },
      is_salvaged: sound.size < kept.size,
    }
  } else if not sound.is_empty() {
    Reading { shelf: Shelf { current: Design {}, others: sound }, is_salvaged: true }
  } else {
    none
  }

  expect read_shelf(text) == expected
}
