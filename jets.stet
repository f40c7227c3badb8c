// Gathers the particles of a simulated collision into jets, by the anti-kT measure, and trims them.

pub module

import ./core/clustering
import ./core/jet as trees
import ./core/momentum
import ./core/trimming

pub type Momentum = momentum.Momentum
pub type Radius = clustering.Radius
pub type Step = clustering.Step
pub type NearTie = clustering.NearTie
pub type Jet = trees.Jet
pub type Node = trees.Node
pub type Origin = trees.Origin
pub type Fraction = trimming.Fraction
pub type Trimmed = trimming.Trimmed

// A transverse momentum, in the same unit as the particles'.
pub type Threshold = F64 where it >= 0.0

pub type Reason =
  | along_beam   // It has no transverse momentum, and so no angle around the beam.
  | no_rapidity  // Its energy isn't above its momentum along the beam.
  | soft_jet     // Its jet was below `min_pt`.

pub data Rejected { particle: Size, reason: Reason }

// The hardest jet is first, the rejected particles are in the caller's order, and the near ties are
// in the order that they came up.
pub data Event { jets: List<Jet>, rejected: List<Rejected>, near_ties: List<NearTie> }

// With this particle, a sum of momenta might not fit in an Int.
pub data TooLarge { particle: Size }

TooLarge is Shown {
  fn text(self) -> Text {
    "the momenta up to particle {@particle} add up to more than an Int holds, so use a larger unit"
  }
}

// Jets with less transverse momentum than `min_pt` are left out, and their particles are rejected.
pub fn cluster(particles: [Momentum], radius: Radius = 0.4, min_pt: Threshold = 0.0) -> Event
    fails TooLarge {
  require particles.size <= u32.max_value()
  tested claim if succeeds {
    every index in 0..particles.size { appearances(result, index) == 1 }
  }

  tested claim if succeeds {
    every jet in result.jets {
      jet.momentum() == Momentum.total(jet.particles.map(index => particles[index]))
    }
  }

  var accepted = List<Size>(), rejected = List<Rejected>()
  for index, particle in particles {
    match flaw(particle) {
      some(reason) => rejected.push(Rejected { particle: index, reason })
      none => accepted.push(index)
    }
  }

  check_sums_fit(particles, accepted)
  (found, near_ties) =
    trees.gather(accepted, accepted.map(index => particles[index]), :anti_kt, radius)

  var jets = List<Jet>()
  for jet in take found {
    if jet.momentum().pt() >= min_pt {
      jets.push(jet)
    } else {
      for particle in jet.particles { rejected.push(Rejected { particle, reason: :soft_jet }) }
    }
  }

  rejected.sort_by_int(entry => entry.particle)
  Event { jets, rejected, near_ties }
}

// Regroups a jet into branches of a smaller radius, and removes those that have less than
// `min_fraction` of its transverse momentum. The hardest branch always stays.
pub fn trim(jet: Jet, radius: Radius = 0.2, min_fraction: Fraction = 0.05) -> Trimmed {
  tested claim (result.kept + result.removed).flat_map(branch => branch.particles).sorted()
    == jet.particles.sorted()

  trimming.trim(jet, radius, min_fraction)
}

// Says why a particle has no direction to cluster by. Its mass isn't checked, since rounding leaves
// many massless particles with a little less energy than momentum.
fn flaw(particle: Momentum) -> Reason? {
  claim (result is none)
    == ((particle.px != 0 or particle.py != 0) and particle.energy > max(particle.pz, -particle.pz))

  if particle.px == 0 and particle.py == 0 { return :along_beam }
  if particle.has_rapidity() { none } else { :no_rapidity }
}

// Bounds every sum of these particles, since trimming adds them up in other groups than clustering.
fn check_sums_fit(particles: [Momentum], accepted: [Size]) {
  var total: i128 = 0
  for index in accepted {
    particle = particles[index]
    total += max(i128(particle.energy), max(i128(particle.px).abs(), i128(particle.py).abs()))
    if total > Int.max_value() { fail TooLarge { particle: index } }
  }
}

spec fn appearances(event: Event, index: Int) -> Int {
  event.jets.sum(jet => jet.particles.count(particle => particle == index))
    + event.rejected.count(entry => entry.particle == index)
}
