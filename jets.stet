// Gathers the particles of a simulated collision into jets, by the anti-kT measure, and trims them.
// It can also centre them, and correct them for pileup.

pub module

import ./core/assembly { are_in_soft_jets }
import ./core/centring/centring { any_group_fits, has_same_merges, leaves }
import ./core/centring/frame { is_moved }
import ./core/event as events
import ./core/jet as trees { appearances, are_hardest_first, jets_total, total_of }
import ./core/momentum { Part, part_of }
import ./core/pileup/band { Band }
import ./core/pileup/corrected_jet {
  are_in_corrected_order, particle_appearances, probe_appearances,
}
import ./core/pileup/corrected_trimming
import ./core/pileup/pileup
import ./core/rejection { add_in_order, rejections }
import ./core/screening {
  admit, check_sums_fit, has_direction, is_within, largest_part, screen, screen_within,
  why_no_direction,
}
import ./core/search { grouping }
import ./core/steps
import ./core/trimming

pub type Momentum = momentum.Momentum
pub type Radius = steps.Radius
pub type Step = steps.Step
pub type NearTie = steps.NearTie
pub type Jet = trees.Jet
pub type Node = trees.Node
pub type Origin = trees.Origin
pub type Event = events.Event
pub type Rejected = rejection.Rejected
pub type Reason = rejection.Reason
pub type Fraction = trimming.Fraction
pub type Trimmed = trimming.Trimmed
pub type Threshold = rejection.Threshold
pub type TooLarge = events.TooLarge
pub type RapidityLimit = band.RapidityLimit
pub type CorrectedJet = corrected_jet.CorrectedJet
pub type CorrectedEvent = pileup.CorrectedEvent
pub type CorrectedTrimmed = corrected_trimming.CorrectedTrimmed

// Jets with less transverse momentum than `min_pt` are left out, and their particles are rejected.
pub fn cluster(particles: [Momentum], radius: Radius = 0.4, min_pt: Threshold = 0.0) -> Event
    fails TooLarge {
  spec usable = screen(particles).0
  spec momenta = usable.map(index => particles[index])

  require particles.size <= u32.max_value()
  claim if succeeds {
    every index: Int {
      appearances(result.jets, index) + rejections(result.rejected, index)
        == Int(0 <= index < particles.size)
    }
  }

  // A jet's leaves are the caller's particles, and its momentum is exactly their sum.
  claim if succeeds {
    every jet in result.jets { jet.is_made_of(particles) }
  }

  claim if succeeds {
    every jet in result.jets {
      every part: Part {
        part_of(jet.momentum(), part) == total_of(particles, jet.particles, part)
      }
    }
  } by {
    trees.is_the_sum_of_its_particles(jet, particles, part)
  }

  // Each jet that's kept is hard enough, and each of its particles has a direction.
  claim if succeeds {
    are_hardest_first(result.jets) and every jet in result.jets {
      jet.momentum().pt() >= min_pt
        and every index in jet.particles { has_direction(particles[index]) }
    }
  }

  // Each rejection has the right reason.
  claim if succeeds {
    every entry in result.rejected {
      entry.particle < particles.size
        and entry.reason == (why_no_direction(particles[entry.particle]) else :soft_jet)
    }
  }

  // A particle that has a direction is only rejected if its jet is soft, and so never by default.
  claim if succeeds {
    are_in_soft_jets(
      result.rejected.filter(entry => entry.reason is :soft_jet),
      usable,
      momenta,
      grouping(momenta, :anti_kt, radius),
      min_pt,
    )
  }

  claim if succeeds and min_pt == 0.0 {
    every entry in result.rejected { entry.reason is not :soft_jet }
  }

  claim fails == (momenta.sum(largest_part) > Int.max_value())

  (accepted, flawed) = admit(particles)

  // With no flawed particle, there's nothing to copy here, or to sort afterward.
  selected: [Momentum] = if flawed.is_empty() {
    particles
  } else {
    accepted.map(index => particles[index])
  }

  var event = events.gather(accepted, selected, :anti_kt, radius, min_pt)
  if not flawed.is_empty() { add_in_order(edit event.rejected, flawed) }
  event
}

// Regroups a jet into branches of a smaller radius, and removes those that have less than
// `min_fraction` of its transverse momentum. The hardest branch always stays, with any that tie
// with it.
pub fn trim(jet: Jet, radius: Radius = 0.2, min_fraction: Fraction = 0.05) -> Trimmed {
  claim every index: Int {
    appearances(result.kept, index) + appearances(result.removed, index)
      == jet.particles.count(each => each == index)
  }

  // The hardest branch stays, and the removed ones are just those that are both softer and weak, by
  // more than rounding could explain.
  claim not result.kept.is_empty() and are_hardest_first(result.kept + result.removed)
  claim every at, branch in result.kept + result.removed {
    (at >= result.kept.size)
      == (branch.momentum().pt() < result.kept[0].momentum().pt()
        and jet.momentum().pt() > 0.0
        and branch.momentum().pt() / jet.momentum().pt() < min_fraction * (1.0 - 1e-15))
  }

  claim if min_fraction == 0.0 { result.removed.is_empty() }

  // No momentum is lost but that of the removed branches.
  claim every part: Part {
    part_of(result.momentum, part) + jets_total(result.removed, part)
      == part_of(jet.momentum(), part)
  }

  // The branches are made of the jet's own particles, and the momentum is the sum of those kept.
  claim every source: List<Momentum> {
    if jet.is_made_of(source) {
      every branch in result.kept + result.removed { branch.is_made_of(source) }
    }
  }

  claim every source: List<Momentum> {
    every part: Part {
      if jet.is_made_of(source) {
        part_of(result.momentum, part) == total_of(source, result.particles(), part)
      }
    }
  } by {
    trimming.kept_particles_add_up(result, source, part)
  }

  trimming.trim(jet, radius, min_fraction)
}

// Turns a jet around the beam and boosts it along the beam, to rapidity 0 and azimuth 0. It keeps
// its particles and its merges. A jet with no transverse momentum is only boosted.
pub fn centre(jet: Jet) -> Jet fails TooLarge {
  claim if succeeds {
    result.particles == jet.particles and has_same_merges(result.tree, jet.tree)
  }

  claim if succeeds {
    every node in result.tree { node.momentum.has_rapidity() }
  }

  // Each particle is turned and boosted, to rounding, and still has a direction to trim by.
  claim if succeeds {
    every at, p in leaves(jet) {
      if has_direction(p) {
        is_moved(leaves(result)[at], p, jet.momentum()) and has_direction(leaves(result)[at])
      }
    }
  }

  // However trimming groups the particles, their sum fits.
  claim if succeeds {
    every part: Part { any_group_fits(leaves(result), part) }
  }

  centring.centre(jet)
}

// Clusters the particles whose |rapidity| is below the limit, and subtracts from each jet its share
// of the pileup, which is taken to be even up to that limit. `min_pt` and the order of the jets go
// by corrected transverse momentum.
pub fn cluster_corrected(
  particles: [Momentum],
  rapidity_limit: RapidityLimit,
  radius: Radius = 0.4,
  min_pt: Threshold = 0.0,
) -> CorrectedEvent fails TooLarge {
  spec within = screen_within(particles, rapidity_limit).0
  spec usual = events.gather(within, within.map(index => particles[index]), :anti_kt, radius, 0.0)

  require particles.size <= u32.max_value()
  claim if succeeds {
    every index: Int {
      particle_appearances(result.jets, index) + rejections(result.rejected, index)
        == Int(0 <= index < particles.size)
    }
  }

  // Each jet, with its tree, is one that plain clustering makes of the particles within the limit.
  claim if succeeds {
    result.near_ties == usual.near_ties
      and every jet in result.jets { usual.jets.has(jet.raw) and jet.raw.is_made_of(particles) }
  }

  claim if succeeds {
    every probe: Int { probe_appearances(result.jets, probe) <= 1 }
  }

  claim if succeeds {
    are_in_corrected_order(result.jets) and every jet in result.jets {
      jet.corrected.has_rapidity() and jet.corrected.pt() >= min_pt
    }
  }

  // A particle that's within the limit is only rejected with its jet, and any other for its own
  // sake.
  claim if succeeds {
    every entry in result.rejected {
      entry.particle < particles.size
        and if not has_direction(particles[entry.particle]) {
          entry.reason == why_no_direction(particles[entry.particle])
        } else if particles[entry.particle].rapidity().abs() < rapidity_limit {
          entry.reason is :all_pileup or (entry.reason is :soft_jet and min_pt > 0.0)
        } else {
          entry.reason is :beyond_limit
        }
    }
  }

  claim if succeeds {
    every jet in result.jets {
      every index in jet.raw.particles { is_within(particles, index, rapidity_limit) }
    }
  }

  (accepted, left_out) = screen_within(particles, rapidity_limit)
  check_sums_fit(particles, accepted)
  momenta = accepted.map(index => particles[index])
  var event = pileup.gather(accepted, momenta, Band(rapidity_limit), radius, min_pt)
  add_in_order(edit event.rejected, left_out)
  event
}

// Finds the same branches as `trim`, and corrects each for its own share of the pileup. Which ones
// are weak goes by corrected transverse momentum.
pub fn trim_corrected(
  jet: CorrectedJet,
  radius: Radius = 0.2,
  min_fraction: Fraction = 0.05,
) -> CorrectedTrimmed fails TooLarge {
  // The branches are plain trimming's, and share out exactly the jet's particles and probes.
  claim if succeeds {
    is_permutation(
      (result.kept + result.removed).map(branch => branch.raw),
      trimming.trim(jet.raw, radius, 0.0).kept,
    )
  }

  claim if succeeds {
    every index: Int {
      particle_appearances(result.kept + result.removed, index)
        == jet.raw.particles.count(each => each == index)
    }
  }

  claim if succeeds {
    every probe: Int {
      probe_appearances(result.kept + result.removed, probe)
        == jet.probes.count(each => each == probe)
    }
  }

  claim if succeeds {
    not result.kept.is_empty() and are_in_corrected_order(result.kept + result.removed)
  }

  claim if succeeds {
    every at, branch in result.kept + result.removed {
      (at >= result.kept.size)
        == (branch.corrected.pt() < result.kept[0].corrected.pt()
          and jet.corrected.pt() > 0.0
          and branch.corrected.pt() / jet.corrected.pt() < min_fraction * (1.0 - 1e-15))
    }
  }

  claim if succeeds {
    every part: Part {
      part_of(result.momentum, part) == result.kept.sum(branch => part_of(branch.corrected, part))
    }
  }

  corrected_trimming.trim(jet, radius, min_fraction)
}
