// The measurements of a finished vase that the page reports.
import ./balance
import ./outline { foot_levels }
import ./vase { Vase }

pub fn neck_width(vase: Vase) -> Int {
  claim every ring in vase.rings { result <= 2 * ring.first and result <= 2 * ring.second }
  claim any ring in vase.rings { result == 2 * ring.first or result == 2 * ring.second }

  2 * (vase.rings.map(ring => ring.narrowest()).min() else panic("a vase has rings"))
}

pub fn greatest_width(vase: Vase) -> Int {
  // The glazed picture is this wide, so any less would cut off part of a face.
  claim every ring in vase.rings { result >= 2 * ring.first and result >= 2 * ring.second }
  claim any ring in vase.rings { result == 2 * ring.first or result == 2 * ring.second }

  2 * (vase.rings.map(ring => ring.widest()).max() else panic("a vase has rings"))
}

// How much wider the foot is, across its narrow way, than the throats above it.
pub fn foot_widening(vase: Vase) -> Int {
  2 * (Int(vase.rings[0].narrowest()) - vase.rings[foot_levels].narrowest())
}

// How far both the smooth vase and its stack can lean, with any well empty or full.
pub fn tipping_degrees(vase: Vase) -> Int { balance.tipping_degrees(vase.rings, vase.plan) }
