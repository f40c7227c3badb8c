// Runs a search, and builds the jets and rejections from the steps that it took.

import ./assembly { are_in_soft_jets, assemble }
import ./jet { Jet, appearances, are_among, are_hardest_first, jets_total }
import ./momentum { Momentum, Part, part_of }
import ./rejection { Rejected, Threshold, rejections }
import ./search { Findings }
import ./steps { Measure, NearTie, Radius, Step }

// The hardest jet is first, the rejected particles are in the caller's order, and the near ties are
// in the order that they came up.
pub data Event { jets: List<Jet>, rejected: List<Rejected>, near_ties: List<NearTie> }

// A momentum might not fit in Ints. If the particles to cluster are too large, this names the one
// that takes their sum past the limit. If a centred, corrected or trimmed momentum is, it names the
// last particle of that jet or branch.
pub data TooLarge { particle: Size }

pub TooLarge is Shown {
  fn text(self) -> Text {
    "the momenta up to particle {@particle} add up to more than an Int holds, so use a larger unit"
  }
}

pub fn too_large(whole: Jet) -> TooLarge {
  TooLarge { particle: whole.particles.last() else panic("a jet has a particle") }
}

// Clusters some of the caller's particles, which have these indexes and momenta.
pub fn gather(
  indexes: [Size],
  momenta: [Momentum],
  measure: Measure,
  radius: Radius,
  min_pt: Threshold,
) -> Event {
  require indexes.size == momenta.size

  event_of(indexes, momenta, search.findings(momenta, measure, radius), min_pt)
}

// The second half of `gather`, for a caller that needs the search's findings too.
pub fn event_of(indexes: [Size], momenta: [Momentum], found: Findings, min_pt: Threshold) -> Event {
  require indexes.size == momenta.size
  claim every index: Int {
    appearances(result.jets, index) + rejections(result.rejected, index)
      == indexes.count(each => each == index)
  }

  claim every jet in result.jets { are_among(jet.particles, jet.tree, indexes, momenta) }
  claim are_hardest_first(result.jets)
    and every jet in result.jets { jet.momentum().pt() >= min_pt }
  claim if result.rejected.is_empty() {
    every part: Part {
      jets_total(result.jets, part) == momenta.sum(each => part_of(each, part))
    }
  }

  claim min_pt > 0.0 or result.rejected.is_empty()
  claim are_in_soft_jets(
    result.rejected,
    indexes,
    momenta,
    found.outcome.jet_numbers(momenta.size),
    min_pt,
  )

  if not found.outcome.accounts_for(momenta.size) {
    panic("a search merges or finishes each cluster once")
  }

  (jets, rejected) = assemble(indexes, momenta, found.outcome, min_pt)
  near_ties = found.near_ties.map(tie => NearTie {
    chosen: renamed(tie.chosen, indexes),
    rival: renamed(tie.rival, indexes),
  })

  Event { jets, rejected, near_ties }
}

fn renamed(step: Step, indexes: [Size]) -> Step {
  match step {
    :merge(a, b) => :merge(indexes[a], indexes[b])
    :finish(a) => :finish(indexes[a])
  }
}
