// All that a vase is built to, apart from its faces.
import ./dowel { Dowel }
import ./layers { Thickness }
import ./outline { Proportions }
import ./well { Tube, Well, well_for }

pub type Plan {
  pub readonly proportions: Proportions,
  // The cardboard that it's to be built from.
  pub readonly thickness: Thickness,
  pub readonly dowel: Dowel,
  // This is none unless it holds a flower.
  pub readonly well: Well?,
}
  claim if @well is some(well) { well == well_for(well.tube, @proportions, @thickness) }

pub fn Plan.new(
  proportions: Proportions,
  thickness: Thickness,
  tube: Tube? = none,
  dowel: Dowel = Dowel {},
) -> Plan {
  claim result.proportions == proportions and result.thickness == thickness
  claim result.well?.tube == tube and result.dowel == dowel

  // Any tube fits in any vase, with any dowel.
  claim never panics
  claim terminates

  Plan { proportions, thickness, dowel, well: tube.map(it => well_for(it, proportions, thickness)) }
}
