// The rules measure in whole microns, so that they're exact.

pub const mm = 1000

// The widest slice has to fit on a sheet of paper.
pub const max_radius = 95 * mm

pub type Radius = Int where 0 <= it <= max_radius

pub fn in_mm(microns: Int) -> F64 {
  claim if 0 <= microns <= 100_000_000 { (result * 1000.0 - F64(microns)).abs() <= 1e-6 }

  F64(microns) / F64(mm)
}

// Rounds up to a tenth of a millimeter, so that a small move isn't reported as none.
pub fn mm_text(microns: Size) -> Text {
  tenths = microns.ceil_div(mm / 10)
  if tenths % 10 == 0 { "{tenths / 10} mm" } else { "{tenths / 10}.{tenths % 10} mm" }
}

expect mm_text(20_000) == "20 mm" and mm_text(1500) == "1.5 mm" and mm_text(2) == "0.1 mm"

// This is for a thickness, since every layer would add to any rounding.
pub fn exact_mm_text(microns: Int) -> Text { "{in_mm(microns)} mm" }

expect exact_mm_text(3000) == "3 mm" and exact_mm_text(1016) == "1.016 mm"
