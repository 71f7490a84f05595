// Everything that a couple chooses.
import json { Json }
import unicode
import ./dowel { Dowel }
import ./face { Face }
import ./glaze { Glaze }
import ./layers { Thickness }
import ./lengths { mm }
import ./outline { Proportions, foot_levels }
import ./plan { Plan }
import ./presets { Preset }
import ./profile { profile_of, row_count }
import ./sheets { Paper }
import ./vase { Vase }
import ./well { Tube }

pub table Side | label: Str {
  first        | "First face"
  second       | "Second face"
}

// Whether this is one of the side's two marked angles.
pub spec fn Side.has_mark_at(self, degrees: F64) -> Bool {
  match self {
    :first => degrees == 0.0 or degrees == 180.0
    :second => degrees == 90.0 or degrees == 270.0
  }
}

// How far each of this side's two faces stepped back to leave a solid neck, each hole's wall, and a
// slice under the well that's wide enough to carry its wall.
pub fn Side.shift_in(self, vase: Vase) -> Int {
  if self == :first { vase.first_shift } else { vase.second_shift }
}

pub const max_name_bytes = 96

pub type Name = Text where it.size <= max_name_bytes

pub data Person is Json { name: Name = "", face: Face }

pub fn Person.trimmed_name(self) -> Str { unicode.trim(@name) }

pub data Design is Json {
  first: Person = Person { face: Preset.roman.face() },
  second: Person = Person { face: Preset.button.face() },
  proportions: Proportions = Proportions {},
  glaze: Glaze = :cobalt,
  thickness: Thickness = 3 * mm,
  paper: Paper = :a4,
  holds_flower: Bool = false,
  // This is remembered while the vase holds no flower.
  tube: Tube = Tube {},
  dowel: Dowel = Dowel {},
}

pub fn Design.person(self, side: Side) -> edit Person {
  match side {
    :first => @first
    :second => @second
  }
}

pub fn Design.name(self, side: Side) -> Text {
  name = @person(side).trimmed_name()
  if name.is_empty() { side.label } else { name }
}

pub fn Design.pair_name(self, side: Side) -> Text {
  if @person(side).trimmed_name().is_empty() {
    "The {side.name} pair"
  } else {
    "{@name(side)}’s faces"
  }
}

pub fn Design.title(self) -> Text {
  "{@name(:first)} and {@name(:second)} · {@glaze.label}, {@proportions.height_mm} mm"
}

pub fn Design.vase(self) -> Vase {
  claim result.plan.proportions == @proportions and result.plan.thickness == @thickness
  claim result.plan.dowel == @dowel
  claim result.plan.well?.tube == (if @holds_flower { some(@tube) } else { none })

  // Each person's profile is along their own radius, and the move that's reported is their own.
  claim every row in 0..row_count {
    ring = result.rings[foot_levels + row]
    first = @proportions.asked_radius(profile_of(@first.face).depths[row])
    second = @proportions.asked_radius(profile_of(@second.face).depths[row])
    ring.first == first + Side.first.shift_in(result)
      and ring.second == second + Side.second.shift_in(result)
  }

  tube = if @holds_flower { some(@tube) } else { none }
  plan = Plan(@proportions, @thickness, tube, @dowel)
  Vase(profile_of(@first.face), profile_of(@second.face), plan)
}
