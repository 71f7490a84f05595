import ./design { Person }
import ./face { Face }

// The ways to write a name that look alike have the same number.
table Spelling | typed: Str       | look: Int {
  plain        | "Zoë Li"         | 0
  loose_accent | "Zoe\u{308} Li"  | 0
  two_spaces   | "Zoë  Li"        | 0
  hard_space   | "Zoë\u{a0}Li"    | 0
  line_break   | "Zoë\nLi"        | 0
  unseen_mark  | "Zo\u{200b}ë Li" | 0
  lower_case   | "zoë li"         | 1
  no_accent    | "Zoe Li"         | 2
  no_space     | "ZoëLi"          | 3
  numbered     | "Zoë Li (2)"     | 4
}

test "lines that would read the same are numbered from the top, and no others are" (
  kept: List<(Spelling, Bool, Face)>,
) {
  designs = kept.map(((spelling, is_honey, face)) => Design {
    first: Person { name: spelling.typed, face },
    glaze: if is_honey { :honey } else { :cobalt },
  })

  looks = kept.map(((spelling, is_honey, _)) => (spelling.look, is_honey))
  labels = labels_of(designs)
  expect labels.size == kept.size
  for i, design in designs {
    above = looks[..i].count(look => look == looks[i])
    expect labels[i] == design.title() + (if above == 0 { "" } else { " ({above + 1})" })
  }
}
