// The rules measure in whole microns, so that they're exact.

pub const mm = 1000

// The widest slice has to fit on a sheet of paper.
pub const max_radius = 95 * mm

pub type Radius = Int where 0 <= it <= max_radius

pub fn in_mm(microns: Int) -> F64 { F64(microns) / F64(mm) }
