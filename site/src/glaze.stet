// The glazes, and the pattern in which one runs down the vase. The pattern turns with the vase,
// which is how the eye can tell that it's turning and not just changing shape.
import json { Json }
import math { tau }
import random
import ./outline { level_count }

// A glaze has three colors, for where it lies thin, where it's even and where it has run. The faces
// beside it get a fourth, which stands out against those.
pub table Glaze | label: Str  | thin: Int | even: Int | thick: Int | faces: Int {
  celadon       | "Celadon"   | 0x2f5f55  | 0x7fb8a2  | 0xe9f3dc   | 0xfaeedc
  cobalt        | "Cobalt"    | 0x0b1648  | 0x2349b4  | 0xb5dcf5   | 0xfaeedc
  oxblood       | "Oxblood"   | 0x3a0610  | 0xa81d26  | 0xf0c9b8   | 0xfaeedc
  honey         | "Honey"     | 0x4a2208  | 0xc27a1c  | 0xfbe6a8   | 0xfaeedc
  porcelain     | "Porcelain" | 0xa99f92  | 0xf1ede4  | 0x4f7fc0   | 0xd98a5c
}

Glaze is Json

pub data Color { red: u8, green: u8, blue: u8 }

pub fn color_of(hex: Int) -> Color {
  Color { red: u8.wrap(hex >> 16), green: u8.wrap(hex >> 8), blue: u8.wrap(hex) }
}

pub fn Color.toward(self, other: Color, share: F64) -> Color {
  Color {
    red: mix(@red, other.red, share),
    green: mix(@green, other.green, share),
    blue: mix(@blue, other.blue, share),
  }
}

fn mix(from: u8, to: u8, share: F64) -> u8 {
  u8((F64(from) + (F64(to) - F64(from)) * share).to_int_clamped(0, 255))
}

// The glaze's color at each of the 256 thicknesses.
pub fn Glaze.colors(self) -> List<Color> {
  List.filled_by(256, thickness => {
    end = if thickness < 128 { @thin } else { @thick }
    color_of(@even).toward(color_of(end), F64((thickness - 128).abs()) / 128.0)
  })
}

// A coat has this many columns round the vase.
pub const coat_columns = 1024

// How thick the glaze is, for each column of each level. It's the same on every visit.
pub fn coat() -> List<u8> {
  var rng = random.new(7)
  waves = List.filled_by(9, _ => rng.float())
  drips = List.filled_by(70, _ => rng.float())
  streaks = List.filled_by(300, _ => rng.float())
  var thicknesses = List.filled(level_count * coat_columns, u8(0))
  for column in 0..coat_columns {
    streak = smooth(streaks, column)
    run = 0.13 + 0.1 * smooth(waves, column) + 0.17 * smooth(drips, column).powi(3) + 0.03 * streak
    for level in 0..level_count {
      from_rim = 1.0 - F64(level) / F64(level_count)
      speck = if rng.below(260) == 0 { 70.0 * rng.float() } else { 0.0 }
      thickness =
        122.0 - 24.0 * from_rim + 10.0 * streak - speck + 190.0 * max(1.0 - from_rim / run, 0.0)
      thicknesses[level * coat_columns + column] = u8(thickness.to_int_clamped(0, 255))
    }
  }

  thicknesses
}

// Spreads the values evenly round the vase, and eases from each to the next.
fn smooth(values: [F64], column: Int) -> F64 {
  index = column * values.size / coat_columns
  share = F64(column * values.size % coat_columns) / F64(coat_columns)
  eased = (1.0 - (share * tau / 2.0).cos()) / 2.0
  values[index] * (1.0 - eased) + values[(index + 1) % values.size] * eased
}
