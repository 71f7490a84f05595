// Everything that a couple chooses.
import json { Json }
import ./face { Face }
import ./glaze { Glaze }
import ./layers { Thickness }
import ./lengths { mm }
import ./outline { Proportions }
import ./presets { Preset }
import ./profile { profile_of }
import ./sheets { Paper }
import ./vase { Vase }

pub table Side | label: Str {
  first        | "First face"
  second       | "Second face"
}

// How far each of this side's two faces stepped back to leave a solid neck.
pub fn Side.shift_in(self, vase: Vase) -> Int {
  if self == :first { vase.first_shift } else { vase.second_shift }
}

pub const max_name_bytes = 96

pub type Name = Text where it.size <= max_name_bytes

pub data Person is Json { name: Name = "", face: Face }

pub data Design is Json {
  first: Person = Person { face: Preset.roman.face() },
  second: Person = Person { face: Preset.button.face() },
  proportions: Proportions = Proportions {},
  glaze: Glaze = :cobalt,
  thickness: Thickness = 3 * mm,
  paper: Paper = :a4,
}

pub fn Design.person(self, side: Side) -> edit Person {
  match side {
    :first => @first
    :second => @second
  }
}

pub fn Design.name(self, side: Side) -> Text {
  name = @person(side).name.trim()
  if name.is_empty() { side.label } else { name }
}

pub fn Design.pair_name(self, side: Side) -> Text {
  if @person(side).name.is_blank() { "The {side.name} pair" } else { "{@name(side)}’s faces" }
}

pub fn Design.vase(self) -> Vase {
  Vase(profile_of(@first.face), profile_of(@second.face), @proportions, @thickness)
}
