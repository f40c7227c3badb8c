// Gathers the particles of a simulated collision into jets, by the anti-kT measure, and trims them.
// It can also centre them, and correct them for pileup.

pub module

import ./core/assembly { are_in_soft_jets, rejections }
import ./core/centring/centring { any_group_fits, has_same_merges, leaves }
import ./core/centring/frame { is_moved }
import ./core/event as events { grouping }
import ./core/jet as trees { appearances, are_hardest_first, jets_total, total_of }
import ./core/momentum { Part, part_of }
import ./core/pileup/band { Band }
import ./core/pileup/corrected_jet { are_in_corrected_order, particle_count, probe_count }
import ./core/pileup/corrected_trimming
import ./core/pileup/pileup
import ./core/steps
import ./core/trimming

pub type Momentum = momentum.Momentum
pub type Radius = steps.Radius
pub type Step = steps.Step
pub type NearTie = steps.NearTie
pub type Jet = trees.Jet
pub type Node = trees.Node
pub type Origin = trees.Origin
pub type Event = events.Event
pub type Rejected = assembly.Rejected
pub type Reason = assembly.Reason
pub type Fraction = trimming.Fraction
pub type Trimmed = trimming.Trimmed
pub type Threshold = assembly.Threshold
pub type TooLarge = events.TooLarge
pub type RapidityLimit = band.RapidityLimit
pub type CorrectedJet = corrected_jet.CorrectedJet
pub type CorrectedEvent = pileup.CorrectedEvent
pub type CorrectedTrimmed = corrected_trimming.CorrectedTrimmed

// Jets with less transverse momentum than `min_pt` are left out, and their particles are rejected.
pub fn cluster(particles: [Momentum], radius: Radius = 0.4, min_pt: Threshold = 0.0) -> Event
    fails TooLarge {
  spec usable = screen(particles).0
  spec momenta = usable.map(index => particles[index])

  require particles.size <= u32.max_value()
  claim if succeeds {
    every index: Int {
      appearances(result.jets, index) + rejections(result.rejected, index)
        == Int(0 <= index < particles.size)
    }
  }

  // A jet's leaves are the caller's particles, and its momentum is exactly their sum.
  claim if succeeds {
    every jet in result.jets { jet.is_made_of(particles) }
  }

  claim if succeeds {
    every jet in result.jets {
      every part: Part {
        part_of(jet.momentum(), part) == total_of(particles, jet.particles, part)
      }
    }
  } by {
    trees.is_the_sum_of_its_particles(jet, particles, part)
  }

  // Each jet that's kept is hard enough, and each of its particles has a direction.
  claim if succeeds {
    are_hardest_first(result.jets) and every jet in result.jets {
      jet.momentum().pt() >= min_pt
        and every index in jet.particles { has_direction(particles[index]) }
    }
  }

  // Each rejection has the right reason.
  claim if succeeds {
    every entry in result.rejected {
      entry.particle < particles.size
        and entry.reason == reason_to_reject(particles[entry.particle])
    }
  }

  // A particle that has a direction is only rejected if its jet is soft, and so never by default.
  claim if succeeds {
    are_in_soft_jets(
      result.rejected.filter(entry => entry.reason is :soft_jet),
      usable,
      momenta,
      grouping(momenta, :anti_kt, radius),
      min_pt,
    )
  }

  claim if succeeds and min_pt == 0.0 {
    every entry in result.rejected { entry.reason is not :soft_jet }
  }

  claim fails == (momenta.sum(largest_part) > Int.max_value())

  if are_ordinary(particles) {
    prove usable == List.filled_by(particles.size, at => Size(at))
    prove momenta == particles
    return events.gather(
      List.filled_by(particles.size, at => Size(at)),
      particles,
      :anti_kt,
      radius,
      min_pt,
    ).0
  }

  (accepted, flawed) = screen(particles)
  check_sums_fit(particles, accepted)
  var event =
    events.gather(accepted, accepted.map(index => particles[index]), :anti_kt, radius, min_pt).0
  event.rejected.append(flawed)
  event.rejected.sort_by_int(entry => entry.particle)
  event
}

spec fn has_direction(p: Momentum) -> Bool {
  (p.px != 0 or p.py != 0) and p.energy > max(p.pz, -p.pz)
}

spec fn reason_to_reject(p: Momentum) -> Reason {
  if has_direction(p) { return :soft_jet }
  if p.px == 0 and p.py == 0 { :along_beam } else { :no_rapidity }
}

// A quick test, which is only true if no particle has a flaw and no sum of them could be too large.
simd fn are_ordinary(particles: [Momentum]) -> Bool {
  claim never panics
  claim if result { particles.all(particle => flaw(particle) is none) }
  claim if result { particles.sum(largest_part) <= Int.max_value() }

  var largest = u64(0), flaws = 0
  for at, particle in particles {
    invariant particles[..at].sum(largest_part) <= at * largest

    across = max(magnitude(particle.px), magnitude(particle.py))
    energy = u64(max(particle.energy, 0))
    flaws |= Int((across == 0) | (energy <= magnitude(particle.pz)))
    largest = max(largest, max(across, energy))
  }

  flaws == 0 and i128(largest) * particles.size <= Int.max_value()
}

spec fn largest_part(p: Momentum) -> Int { max(p.energy, max(max(p.px, -p.px), max(p.py, -p.py))) }

inline fn magnitude(part: Int) -> u64 { u64.wrap(max(part, 0 -% part)) }

// Returns the indexes of the particles that can be clustered, and the rejections of the rest.
fn screen(particles: [Momentum]) -> (List<Size>, List<Rejected>) {
  claim never panics
  claim every index: Int {
    result.0.count(each => each == index) + rejections(result.1, index)
      == Int(0 <= index < particles.size)
  }

  claim every index in result.0 { index < particles.size and has_direction(particles[index]) }
  claim every entry in result.1 {
    entry.particle < particles.size and flaw(particles[entry.particle]) == entry.reason
  }

  claim if result.1.is_empty() {
    result.0.size == particles.size and every at, index in result.0 { index == at }
  }

  var accepted = List<Size>(), rejected = List<Rejected>()
  for index, particle in particles {
    match flaw(particle) {
      some(reason) => rejected.push(Rejected { particle: index, reason })
      none => accepted.push(index)
    }
  }

  (accepted, rejected)
}

// Regroups a jet into branches of a smaller radius, and removes those that have less than
// `min_fraction` of its transverse momentum. The hardest branch always stays, with any that tie
// with it.
pub fn trim(jet: Jet, radius: Radius = 0.2, min_fraction: Fraction = 0.05) -> Trimmed {
  claim every index: Int {
    appearances(result.kept, index) + appearances(result.removed, index)
      == jet.particles.count(each => each == index)
  }

  // The hardest branch stays, and the removed ones are just those that are both softer and weak, by
  // more than rounding could explain.
  claim not result.kept.is_empty() and are_hardest_first(result.kept + result.removed)
  claim every at, branch in result.kept + result.removed {
    (at >= result.kept.size)
      == (branch.momentum().pt() < result.kept[0].momentum().pt()
        and jet.momentum().pt() > 0.0
        and branch.momentum().pt() / jet.momentum().pt() < min_fraction * (1.0 - 1e-15))
  }

  claim if min_fraction == 0.0 { result.removed.is_empty() }

  // No momentum is lost but that of the removed branches.
  claim every part: Part {
    part_of(result.momentum, part) + jets_total(result.removed, part)
      == part_of(jet.momentum(), part)
  }

  // The branches are made of the jet's own particles, and the momentum is the sum of those kept.
  claim every source: List<Momentum> {
    if jet.is_made_of(source) {
      every branch in result.kept + result.removed { branch.is_made_of(source) }
    }
  }

  claim every source: List<Momentum> {
    every part: Part {
      if jet.is_made_of(source) {
        part_of(result.momentum, part) == total_of(source, result.particles(), part)
      }
    }
  } by {
    trimming.kept_particles_add_up(result, source, part)
  }

  trimming.trim(jet, radius, min_fraction)
}

// Turns a jet around the beam and boosts it along the beam, to rapidity 0 and azimuth 0. It keeps
// its particles and its merges. A jet with no transverse momentum is only boosted.
pub fn centre(jet: Jet) -> Jet fails TooLarge {
  claim if succeeds {
    result.particles == jet.particles and has_same_merges(result.tree, jet.tree)
  }

  claim if succeeds {
    every node in result.tree { node.momentum.has_rapidity() }
  }

  // Each particle is turned and boosted, to rounding, and still has a direction to trim by.
  claim if succeeds {
    every at, p in leaves(jet) {
      if has_direction(p) {
        is_moved(leaves(result)[at], p, jet.momentum()) and has_direction(leaves(result)[at])
      }
    }
  }

  // However trimming groups the particles, their sum fits.
  claim if succeeds {
    every part: Part { any_group_fits(leaves(result), part) }
  }

  centring.centre(jet)
}

// Clusters the particles whose |rapidity| is below the limit, and subtracts from each jet its share
// of the pileup, which is taken to be even up to that limit. `min_pt` and the order of the jets go
// by corrected transverse momentum.
pub fn cluster_corrected(
  particles: [Momentum],
  rapidity_limit: RapidityLimit,
  radius: Radius = 0.4,
  min_pt: Threshold = 0.0,
) -> CorrectedEvent fails TooLarge {
  spec within = screen_within(particles, rapidity_limit).0
  spec usual = events.gather(within, within.map(index => particles[index]), :anti_kt, radius, 0.0).0

  require particles.size <= u32.max_value()
  claim if succeeds {
    every index: Int {
      particle_count(result.jets, index) + rejections(result.rejected, index)
        == Int(0 <= index < particles.size)
    }
  }

  // Each jet, with its tree, is one that plain clustering makes of the particles within the limit.
  claim if succeeds {
    result.near_ties == usual.near_ties
      and every jet in result.jets { usual.jets.has(jet.raw) and jet.raw.is_made_of(particles) }
  }

  claim if succeeds {
    every probe: Int { probe_count(result.jets, probe) <= 1 }
  }

  claim if succeeds {
    are_in_corrected_order(result.jets) and every jet in result.jets {
      jet.corrected.has_rapidity() and jet.corrected.pt() >= min_pt
    }
  }

  // A particle that's within the limit is only rejected with its jet, and any other for its own
  // sake.
  claim if succeeds {
    every entry in result.rejected {
      entry.particle < particles.size
        and if not has_direction(particles[entry.particle]) {
          entry.reason == reason_to_reject(particles[entry.particle])
        } else if particles[entry.particle].rapidity().abs() < rapidity_limit {
          entry.reason is :all_pileup or (entry.reason is :soft_jet and min_pt > 0.0)
        } else {
          entry.reason is :beyond_limit
        }
    }
  }

  claim if succeeds {
    every jet in result.jets {
      every index in jet.raw.particles { is_within(particles, index, rapidity_limit) }
    }
  }

  (accepted, left_out) = screen_within(particles, rapidity_limit)
  check_sums_fit(particles, accepted)
  momenta = accepted.map(index => particles[index])
  var event = pileup.gather(accepted, momenta, Band(rapidity_limit), radius, min_pt)
  event.rejected.append(left_out)
  event.rejected.sort_by_int(entry => entry.particle)
  event
}

spec fn is_within(particles: [Momentum], index: Int, limit: F64) -> Bool {
  0 <= index < particles.size
    and has_direction(particles[index])
    and particles[index].rapidity().abs() < limit
}

// Like `screen`, but it also rejects the particles that are beyond the limit.
fn screen_within(particles: [Momentum], limit: RapidityLimit) -> (List<Size>, List<Rejected>) {
  claim every index: Int {
    result.0.count(each => each == index) + rejections(result.1, index)
      == Int(0 <= index < particles.size)
  }

  claim every index in result.0 { is_within(particles, index, limit) }
  claim every entry in result.1 {
    entry.particle < particles.size
      and if has_direction(particles[entry.particle]) {
        entry.reason is :beyond_limit and not (particles[entry.particle].rapidity().abs() < limit)
      } else {
        entry.reason == reason_to_reject(particles[entry.particle])
      }
  }

  var (directed, rejected) = screen(particles)
  var accepted = List<Size>()
  for at, index in directed {
    invariant every other: Int {
      accepted.count(each => each == other)
          + rejections(rejected, other)
          + directed[at..].count(each => each == other)
        == Int(0 <= other < particles.size)
    }

    if particles[index].rapidity().abs() < limit {
      accepted.push(index)
    } else {
      rejected.push(Rejected { particle: index, reason: :beyond_limit })
    }
  }

  (accepted, rejected)
}

// Finds the same branches as `trim`, and corrects each for its own share of the pileup. Which ones
// are weak goes by corrected transverse momentum.
pub fn trim_corrected(
  jet: CorrectedJet,
  radius: Radius = 0.2,
  min_fraction: Fraction = 0.05,
) -> CorrectedTrimmed fails TooLarge {
  // The branches are plain trimming's, and share out exactly the jet's particles and probes.
  claim if succeeds {
    is_permutation(
      (result.kept + result.removed).map(branch => branch.raw),
      trimming.trim(jet.raw, radius, 0.0).kept,
    )
  }

  claim if succeeds {
    every index: Int {
      particle_count(result.kept + result.removed, index)
        == jet.raw.particles.count(each => each == index)
    }
  }

  claim if succeeds {
    every probe: Int {
      probe_count(result.kept + result.removed, probe) == jet.probes.count(each => each == probe)
    }
  }

  claim if succeeds {
    not result.kept.is_empty() and are_in_corrected_order(result.kept + result.removed)
  }

  claim if succeeds {
    every at, branch in result.kept + result.removed {
      (at >= result.kept.size)
        == (branch.corrected.pt() < result.kept[0].corrected.pt()
          and jet.corrected.pt() > 0.0
          and branch.corrected.pt() / jet.corrected.pt() < min_fraction * (1.0 - 1e-15))
    }
  }

  claim if succeeds {
    every part: Part {
      part_of(result.momentum, part) == result.kept.sum(branch => part_of(branch.corrected, part))
    }
  }

  corrected_trimming.trim(jet, radius, min_fraction)
}

// Says why a particle has no direction to cluster by. Its mass isn't checked, since rounding leaves
// many massless particles with a little less energy than momentum.
fn flaw(particle: Momentum) -> Reason? {
  claim (result is none) == has_direction(particle)
  claim if result is some(reason) { reason == reason_to_reject(particle) }

  if particle.px == 0 and particle.py == 0 { return :along_beam }
  if particle.has_rapidity() { none } else { :no_rapidity }
}

// Bounds every sum of these particles, since trimming adds them up in other groups than clustering.
fn check_sums_fit(particles: [Momentum], accepted: [Size]) {
  proved require every index in accepted { index < particles.size }
  claim never panics
  claim fails == (accepted.sum(index => largest_part(particles[index])) > Int.max_value())

  var total: i128 = 0
  for at, index in accepted {
    invariant total <= Int.max_value()
      and total == accepted[..at].sum(each => largest_part(particles[each]))

    particle = particles[index]
    total += max(i128(particle.energy), max(i128(particle.px).abs(), i128(particle.py).abs()))
    if total > Int.max_value() { fail TooLarge { particle: index } }
  }
}
