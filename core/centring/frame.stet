// Turns and boosts momenta into the frame where a jet has rapidity 0 and azimuth 0.
//
// A jet's cos φ and sin φ are its px and py over its pt, and its cosh y and sinh y are its energy
// and pz over √(energy² - pz²). Near the beam a boost's two terms almost cancel, so they're
// multiplied and subtracted exactly, and the division comes last.

part proofs/frame

import ../momentum { Momentum }
import ./root { Root, divided, is_near_quotient }

pub type Frame { axis: Momentum, pt: Root, transverse_mass: Root }
  claim @axis.has_rapidity() and (@axis.px != 0 or @axis.py != 0)
  claim @pt.is_of(@axis.px * @axis.px + @axis.py * @axis.py)
  claim @transverse_mass.is_of(@axis.energy * @axis.energy - @axis.pz * @axis.pz)

// `moved` is `p` turned by the jet's azimuth and boosted by its rapidity, to rounding.
pub spec fn is_moved(moved: Momentum, p: Momentum, jet: Momentum) -> Bool {
  (x, y) = if jet.px == 0 and jet.py == 0 { (1, 0) } else { (jet.px, jet.py) }
  (across, along) = (x * x + y * y, jet.energy * jet.energy - jet.pz * jet.pz)
  is_near_quotient(moved.px, p.px * x + p.py * y, across)
    and is_near_quotient(moved.py, p.py * x - p.px * y, across)
    and is_near_quotient(moved.pz, p.pz * jet.energy - p.energy * jet.pz, along)
    and is_near_quotient(moved.energy, p.energy * jet.energy - p.pz * jet.pz, along)
}

pub fn Frame.new(jet: Momentum) -> Frame {
  require jet.has_rapidity()

  // With no transverse momentum, the jet is taken to point along x, so that nothing is turned.
  axis = if jet.px == 0 and jet.py == 0 { Momentum { ..jet, px: 1 } } else { jet }
  Frame {
    axis,
    pt: Root(i128(axis.px) * axis.px + i128(axis.py) * axis.py),
    transverse_mass: Root(i128(axis.energy) * axis.energy - i128(axis.pz) * axis.pz),
  }
}

// Returns none if a part doesn't fit in an Int.
pub fn Frame.moved(self, p: Momentum) -> Momentum? {
  claim if result is some(moved) { moved.has_rapidity() }
  claim if result is some(moved) and p.has_rapidity() { is_moved(moved, p, @axis) }
  claim if result is some(moved) and (p.px != 0 or p.py != 0) { moved.px != 0 or moved.py != 0 }

  px = try divided(i128(p.px) * @axis.px + i128(p.py) * @axis.py, @pt)
  py = try divided(i128(p.py) * @axis.px - i128(p.px) * @axis.py, @pt)
  pz = try divided(i128(p.pz) * @axis.energy - i128(p.energy) * @axis.pz, @transverse_mass)
  energy = try divided(i128(p.energy) * @axis.energy - i128(p.pz) * @axis.pz, @transverse_mass)
  proof turn_is_near(self, p, px, py)
  proof boost_is_near(self, p, pz, energy)

  // If it ends up soft or near the beam, both can round to one number, which would leave no
  // rapidity.
  Momentum { px, py, pz, energy: try Int.of(max(i128(energy), i128(pz).abs() + 1)) }
}
