// Runs a search, and builds the jets and rejections from the steps that it took.

import ./assembly { are_in_soft_jets, assemble }
import ./careful/careful
import ./jet { Jet, appearances, are_among, are_hardest_first, jets_total }
import ./momentum { Momentum, Part, part_of }
import ./outcome { Outcome }
import ./quick/quick
import ./rejection { Rejected, Threshold, rejections }
import ./steps { Measure, NearTie, Radius, Step }

// The hardest jet is first, the rejected particles are in the caller's order, and the near ties are
// in the order that they came up.
pub data Event { jets: List<Jet>, rejected: List<Rejected>, near_ties: List<NearTie> }

// With this particle, a sum of momenta might not fit in an Int.
pub data TooLarge { particle: Size }

pub TooLarge is Shown {
  fn text(self) -> Text {
    "the momenta up to particle {@particle} add up to more than an Int holds, so use a larger unit"
  }
}

pub fn too_large(whole: Jet) -> TooLarge {
  TooLarge { particle: whole.particles.last() else panic("a jet has a particle") }
}

// Clusters some of the caller's particles, which have these indexes and momenta. The search's
// steps come back too, and name the particles by their positions in these two lists.
pub fn gather(
  indexes: [Size],
  momenta: [Momentum],
  measure: Measure,
  radius: Radius,
  min_pt: Threshold,
) -> (Event, Outcome) {
  require indexes.size == momenta.size
  claim every index: Int {
    appearances(result.0.jets, index) + rejections(result.0.rejected, index)
      == indexes.count(each => each == index)
  }

  claim every jet in result.0.jets { are_among(jet.particles, jet.tree, indexes, momenta) }
  claim are_hardest_first(result.0.jets)
    and every jet in result.0.jets { jet.momentum().pt() >= min_pt }
  claim if result.0.rejected.is_empty() {
    every part: Part {
      jets_total(result.0.jets, part) == momenta.sum(each => part_of(each, part))
    }
  }

  claim min_pt > 0.0 or result.0.rejected.is_empty()
  claim are_in_soft_jets(
    result.0.rejected,
    indexes,
    momenta,
    grouping(momenta, measure, radius),
    min_pt,
  )

  (found, ties) = search(momenta, measure, radius)
  if not found.accounts_for(momenta.size) { panic("a search merges or finishes each cluster once") }

  (jets, rejected) = assemble(indexes, momenta, found, min_pt)
  near_ties = ties.map(tie => NearTie {
    chosen: renamed(tie.chosen, indexes),
    rival: renamed(tie.rival, indexes),
  })

  (Event { jets, rejected, near_ties }, found)
}

fn search(momenta: [Momentum], measure: Measure, radius: Radius) -> (Outcome, List<NearTie>) {
  if quick.outcome_of(momenta, measure, radius) is some(found) { return (found, []) }

  history = careful.history(momenta, measure, radius)
  (history.outcome(), history.near_ties)
}

// The number of the jet that the search puts each particle in, whether or not it's kept. Claims use
// this to speak of the jets that weren't.
pub fn grouping(momenta: [Momentum], measure: Measure, radius: Radius) -> List<u32> {
  search(momenta, measure, radius).0.jet_numbers(momenta.size)
}

fn renamed(step: Step, indexes: [Size]) -> Step {
  match step {
    :merge(a, b) => :merge(indexes[a], indexes[b])
    :finish(a) => :finish(indexes[a])
  }
}
