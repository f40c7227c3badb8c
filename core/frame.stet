// Turns and boosts momenta into the frame where a jet has rapidity 0 and azimuth 0.
//
// A jet's cos φ and sin φ are its px and py over its pt, and its cosh y and sinh y are its energy
// and pz over √(energy² - pz²). Near the beam a boost's two terms almost cancel, so they're
// multiplied and subtracted exactly, and the division comes last.

import ./momentum { Momentum }
import ./root { Root, divided }

pub type Frame { axis: Momentum, pt: Root, transverse_mass: Root }

pub fn Frame.new(jet: Momentum) -> Frame {
  require jet.has_rapidity()

  // With no transverse momentum, the jet is taken to point along x, so that nothing is turned.
  axis = if jet.px == 0 and jet.py == 0 { Momentum { ..jet, px: 1 } } else { jet }
  Frame {
    axis,
    pt: Root(i128(axis.px) * axis.px + i128(axis.py) * axis.py),
    transverse_mass: Root(i128(axis.energy) * axis.energy - i128(axis.pz) * axis.pz),
  }
}

// Returns none if a part doesn't fit in an Int.
pub fn Frame.moved(self, p: Momentum) -> Momentum? {
  claim if result is some(moved) { moved.has_rapidity() }

  px = try divided(i128(p.px) * @axis.px + i128(p.py) * @axis.py, @pt)
  py = try divided(i128(p.py) * @axis.px - i128(p.px) * @axis.py, @pt)
  pz = try divided(i128(p.pz) * @axis.energy - i128(p.energy) * @axis.pz, @transverse_mass)
  energy = try divided(i128(p.energy) * @axis.energy - i128(p.pz) * @axis.pz, @transverse_mass)

  // If it ends up soft or near the beam, both can round to one number, which would leave no
  // rapidity.
  Momentum { px, py, pz, energy: try Int.of(max(i128(energy), i128(pz).abs() + 1)) }
}
