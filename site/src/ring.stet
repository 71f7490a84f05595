// Cut across at any height, the vase is an ellipse. One face sets its radius in one direction, and
// the other face sets it a quarter turn away.
import ./lengths { Radius }

pub data Ring { first: Radius, second: Radius }

pub fn Ring.narrowest(self) -> Radius { min(@first, @second) }

pub fn Ring.widest(self) -> Radius { max(@first, @second) }
