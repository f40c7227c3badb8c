// Runs a search, and builds the jets and rejections from the steps that it took.

import ./clustering { Measure, NearTie, Radius, Step }
import ./jet { Jet, appearances }
import ./momentum { Momentum }
import ./outcome { Outcome }
import ./quick

pub type Reason =
  | along_beam   // It has no transverse momentum, and so no angle around the beam.
  | no_rapidity  // Its energy isn't above its momentum along the beam.
  | soft_jet     // Its jet was below `min_pt`.

pub data Rejected { particle: Size, reason: Reason }

pub spec fn rejections(rejected: [Rejected], index: Int) -> Int {
  rejected.count(entry => entry.particle == index)
}

// The hardest jet is first, the rejected particles are in the caller's order, and the near ties are
// in the order that they came up.
pub data Event { jets: List<Jet>, rejected: List<Rejected>, near_ties: List<NearTie> }

// Clusters some of the caller's particles, which have these indexes and momenta.
pub fn gather(
  indexes: [Size],
  momenta: [Momentum],
  measure: Measure,
  radius: Radius,
  min_pt: F64,
) -> Event {
  require indexes.size == momenta.size
  claim every index: Int {
    appearances(result.jets, index) + rejections(result.rejected, index)
      == indexes.count(each => each == index)
  }

  (found, ties) = search(momenta, measure, radius)
  if not found.accounts_for(momenta.size) { panic("a search merges or finishes each cluster once") }

  (jets, rejected) = assemble(indexes, momenta, found, min_pt)
  near_ties = ties.map(tie => NearTie {
    chosen: renamed(tie.chosen, indexes),
    rival: renamed(tie.rival, indexes),
  })

  Event { jets, rejected, near_ties }
}

fn search(momenta: [Momentum], measure: Measure, radius: Radius) -> (Outcome, List<NearTie>) {
  if quick.outcome_of(momenta, measure, radius) is some(found) { return (found, []) }

  history = clustering.history(momenta, measure, radius)
  (Outcome.of(history), history.near_ties)
}

fn renamed(step: Step, indexes: [Size]) -> Step {
  match step {
    :merge(a, b) => :merge(indexes[a], indexes[b])
    :finish(a) => :finish(indexes[a])
  }
}

// The sum of a jet's particles, and how many it has.
type Tally { total: Momentum = Momentum { px: 0, py: 0, pz: 0, energy: 0 }, size: Size = 0 }

fn Tally.is_soft(self, min_pt: F64) -> Bool { @total.pt() < min_pt }

fn tallies_of(momenta: [Momentum], numbers: [u32], jet_count: Size) -> List<Tally> {
  var tallies = List.filled(jet_count, Tally {})
  for at, number in numbers {
    edit tally = tallies[number]
    tally.total = tally.total.plus(momenta[at])
    tally.size += 1
  }

  tallies
}

fn assemble(
  indexes: [Size],
  momenta: [Momentum],
  outcome: Outcome,
  min_pt: F64,
) -> (List<Jet>, List<Rejected>) {
  require indexes.size == momenta.size
  claim every index: Int {
    appearances(result.0, index) + rejections(result.1, index)
      == indexes.count(each => each == index)
  }

  numbers = outcome.jet_numbers(momenta.size)
  tallies = tallies_of(momenta, numbers, outcome.finishes.size)

  // A jet that's too soft to keep gets no tree.
  var drafts: List<Jet?> =
    tallies.map(tally => if tally.is_soft(min_pt) { none } else { some(Jet.with_room(tally.size)) })
  var rejected = List<Rejected>()
  rejected.reserve_exact(tallies.sum(tally => if tally.is_soft(min_pt) { tally.size } else { 0 }))

  // Each cluster's latest node, in its jet's tree.
  var nodes: List<Size> = List.filled(momenta.size, 0)
  for at, particle in indexes {
    if edit drafts[numbers[at]] is some(draft) {
      nodes[at] = draft.add_particle(particle, momenta[at])
    } else {
      rejected.push(Rejected { particle, reason: :soft_jet })
    }
  }

  for merge in outcome.merges {
    if edit drafts[numbers[merge.kept]] is some(draft) {
      nodes[merge.kept] = draft.add_merge(nodes[merge.kept], nodes[merge.absorbed])
    }
  }

  var jets = List<Jet>()
  for draft in take drafts {
    if take draft is some(jet) { jets.push(jet) }
  }

  jets.reverse()
  jets.sort_by(jet => -jet.momentum().pt())
  (jets, rejected)
}
