// The slices are threaded on a wooden dowel, through a hole in the middle of each.
import json { Json }
import ./lengths { Radius, mm }

pub const min_dowel_tenths = 30
pub const max_dowel_tenths = 130

// The slices' numbers and the foot's margin were chosen for a dowel of 6 mm.
pub const usual_dowel_radius = 3 * mm

pub type DowelTenths = Int where min_dowel_tenths <= it <= max_dowel_tenths

// The width is in tenths of a millimeter.
pub data Dowel is Json { width_tenths: DowelTenths = 60 }

pub fn Dowel.radius(self) -> Radius {
  claim 2 * result == @width_tenths * 100

  @width_tenths * mm / 20
}

pub fn Dowel.is_thick(self) -> Bool { @radius() > usual_dowel_radius }
