// Too few slices lose the parting of the lips.
import ./layers { Thickness }
import ./lengths { mm }
import ./slices { slices_of }
import ./vase { Vase }

// With this many, the parting is nearly always there in each of the presets.
pub const enough_slices = 45

const tenth = mm / 10

// The thickest cardboard that would give enough slices, or none if the vase has enough already.
pub fn advised_thickness(vase: Vase) -> Thickness? {
  claim (result is none) == (slices_of(vase).size >= 45)
  claim if result is some(advice) { advice % 100 == 0 }

  // The last slice only has to start below the rim.
  thickest = (vase.plan.proportions.height() - 1) / (enough_slices - 1)
  if vase.plan.thickness <= thickest { none } else { thickest / tenth * tenth }
}

// The advised cardboard or any thinner clears the warning, and a tenth of a millimeter more
// doesn't.
pub proof fn advice_works(warned: Vase, recut: Vase) {
  require recut.plan.proportions.height_mm == warned.plan.proportions.height_mm
  claim if advised_thickness(warned) is some(advice) and recut.plan.thickness <= advice {
    slices_of(recut).size >= 45 and advised_thickness(recut) is none
  }

  claim if advised_thickness(warned) is some(advice) and recut.plan.thickness >= advice + 100 {
    slices_of(recut).size < 45
  }
}
