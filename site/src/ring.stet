// Cut across at any height, the vase is an ellipse. One face sets its radius in one direction, and
// the other face sets it a quarter turn away.
import ./lengths { Radius, mm }

pub data Ring { first: Radius, second: Radius }

pub fn Ring.narrowest(self) -> Radius { min(@first, @second) }

pub fn Ring.widest(self) -> Radius { max(@first, @second) }

pub spec fn is_solid(ring: Ring) -> Bool {
  2 * ring.first >= 20 * mm and 2 * ring.second >= 20 * mm
}
