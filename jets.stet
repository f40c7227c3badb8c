// Gathers the particles of a simulated collision into jets, by the anti-kT measure, and trims them.

pub module

import ./core/clustering
import ./core/jet as trees { appearances }
import ./core/momentum
import ./core/trimming

pub type Momentum = momentum.Momentum
pub type Radius = clustering.Radius
pub type Step = clustering.Step
pub type NearTie = clustering.NearTie
pub type Jet = trees.Jet
pub type Node = trees.Node
pub type Origin = trees.Origin
pub type Fraction = trimming.Fraction
pub type Trimmed = trimming.Trimmed

// A transverse momentum, in the same unit as the particles'.
pub type Threshold = F64 where it >= 0.0

pub type Reason =
  | along_beam   // It has no transverse momentum, and so no angle around the beam.
  | no_rapidity  // Its energy isn't above its momentum along the beam.
  | soft_jet     // Its jet was below `min_pt`.

pub data Rejected { particle: Size, reason: Reason }

// The hardest jet is first, the rejected particles are in the caller's order, and the near ties are
// in the order that they came up.
pub data Event { jets: List<Jet>, rejected: List<Rejected>, near_ties: List<NearTie> }

// With this particle, a sum of momenta might not fit in an Int.
pub data TooLarge { particle: Size }

TooLarge is Shown {
  fn text(self) -> Text {
    "the momenta up to particle {@particle} add up to more than an Int holds, so use a larger unit"
  }
}

// Jets with less transverse momentum than `min_pt` are left out, and their particles are rejected.
pub fn cluster(particles: [Momentum], radius: Radius = 0.4, min_pt: Threshold = 0.0) -> Event
    fails TooLarge {
  require particles.size <= u32.max_value()
  claim if succeeds {
    every index: Int {
      appearances(result.jets, index) + rejections(result.rejected, index)
        == Int(0 <= index < particles.size)
    }
  }

  tested claim if succeeds {
    every jet in result.jets {
      jet.momentum() == Momentum.total(jet.particles.map(index => particles[index]))
    }
  }

  (accepted, flawed) = screen(particles)
  check_sums_fit(particles, accepted)
  (found, near_ties) =
    trees.gather(accepted, accepted.map(index => particles[index]), :anti_kt, radius)

  (jets, rejected) = reject_soft_jets(found, flawed, min_pt)
  Event { jets, rejected, near_ties }
}

// Returns the indexes of the particles that can be clustered, and the rejections of the rest.
fn screen(particles: [Momentum]) -> (List<Size>, List<Rejected>) {
  claim every index: Int {
    result.0.count(each => each == index) + rejections(result.1, index)
      == Int(0 <= index < particles.size)
  }

  var accepted = List<Size>(), rejected = List<Rejected>()
  for index, particle in particles {
    match flaw(particle) {
      some(reason) => rejected.push(Rejected { particle: index, reason })
      none => accepted.push(index)
    }
  }

  (accepted, rejected)
}

fn reject_soft_jets(
  take found: List<Jet>,
  take rejected: List<Rejected>,
  min_pt: Threshold,
) -> (List<Jet>, List<Rejected>) {
  claim every index: Int {
    appearances(result.0, index) + rejections(result.1, index)
      == appearances(old found, index) + rejections(old rejected, index)
  }

  var jets = List<Jet>()
  for at, jet in take found {
    invariant every index: Int {
      appearances(jets, index) + rejections(rejected, index)
        == appearances((old found)[..at], index) + rejections(old rejected, index)
    }

    if jet.momentum().pt() >= min_pt {
      jets.push(jet)
    } else {
      for particle in jet.particles { rejected.push(Rejected { particle, reason: :soft_jet }) }
    }
  }

  rejected.sort_by_int(entry => entry.particle)
  (jets, rejected)
}

// Regroups a jet into branches of a smaller radius, and removes those that have less than
// `min_fraction` of its transverse momentum. The hardest branch always stays.
pub fn trim(jet: Jet, radius: Radius = 0.2, min_fraction: Fraction = 0.05) -> Trimmed {
  claim every index: Int {
    appearances(result.kept, index) + appearances(result.removed, index)
      == jet.particles.count(each => each == index)
  }

  trimming.trim(jet, radius, min_fraction)
}

// Says why a particle has no direction to cluster by. Its mass isn't checked, since rounding leaves
// many massless particles with a little less energy than momentum.
fn flaw(particle: Momentum) -> Reason? {
  claim (result is none)
    == ((particle.px != 0 or particle.py != 0) and particle.energy > max(particle.pz, -particle.pz))

  if particle.px == 0 and particle.py == 0 { return :along_beam }
  if particle.has_rapidity() { none } else { :no_rapidity }
}

// Bounds every sum of these particles, since trimming adds them up in other groups than clustering.
fn check_sums_fit(particles: [Momentum], accepted: [Size]) {
  var total: i128 = 0
  for index in accepted {
    particle = particles[index]
    total += max(i128(particle.energy), max(i128(particle.px).abs(), i128(particle.py).abs()))
    if total > Int.max_value() { fail TooLarge { particle: index } }
  }
}

spec fn rejections(rejected: [Rejected], index: Int) -> Int {
  rejected.count(entry => entry.particle == index)
}
