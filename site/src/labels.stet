// What each kept vase is called in the menu.
import unicode
import ./design { Design }

// Where titles would read the same, those below the top one are numbered.
pub fn labels_of(designs: [Design]) -> List<Text> {
  titles = designs.map(design => design.title())
  numbers = number_repeats(titles.map(title => as_read(title)))
  List.filled_by(titles.size, i => {
    if numbers[i] == 1 { titles[i] } else { "{titles[i]} ({numbers[i]})" }
  })
}

// Says of each reading whether it's the first of its kind, the second, and so on.
fn number_repeats(readings: [Text]) -> List<Int> {
  claim result.size == readings.size
  claim every i, reading in readings { result[i] == 1 + readings[..i].count(it => it == reading) }

  // No two lines are left alike.
  claim every i in 0..readings.size {
    every above in 0..i { readings[above] != readings[i] or result[above] < result[i] }
  }

  var seen = Map<Text, Int>(), numbers = List<Int>()
  for at, reading in readings {
    invariant numbers.size == at
    invariant every other: Text {
      (seen.get(other) else 0) == readings[..at].count(it => it == other)
    }

    invariant every i in 0..at {
      numbers[i] == 1 + readings[..i].count(it => it == readings[i])
    }

    invariant every i in 0..at { numbers[i] <= (seen.get(readings[i]) else 0) }
    invariant every i in 0..at {
      every above in 0..i {
        readings[above] != readings[i] or numbers[above] < numbers[i]
      }
    }

    seen.get_or_insert(reading, 0) += 1
    numbers.push(seen[reading])
  }

  numbers
}

// A reader can't see how an accent was typed, which spaces were used, or a mark that has no shape.
fn as_read(title: Str) -> Text {
  var shown = ""
  for char in title.chars {
    if unicode.is_default_ignorable(char) { continue }
    shown.push_char(if char.is_space() { ' ' } else { char })
  }

  unicode.nfd(shown.words().list().join(" "))
}
