// Cardboard can only follow the vase in steps, each of which has one ring's shape all the way up.
import ./lengths { mm }
import ./outline { Proportions, level_count }
import ./ring { Ring }

pub const min_thickness = 1 * mm
pub const max_thickness = 6 * mm

pub type Thickness = Int where min_thickness <= it <= max_thickness

// Gives the ring at the middle of each layer. The last layer may stand a little above the rim.
pub fn layers_of(rings: [Ring], proportions: Proportions, thickness: Thickness) -> List<Ring> {
  require rings.size == level_count

  List.filled_by(proportions.height().ceil_div(thickness), layer => {
    (bottom, top) = (layer * thickness, min((layer + 1) * thickness, proportions.height()))
    rings[(bottom + top) / 2 / proportions.level_height()]
  })
}
