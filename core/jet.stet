// Jets and their merge trees, built from the steps that clustering took.

import ./clustering { Measure, NearTie, Radius, Step }
import ./momentum { Momentum }
import ./outcome { Outcome }
import ./quick

// A particle has its index in the caller's list. A merge has the positions of its two branches in
// the same tree, with the harder one first.
pub type Origin = particle(Size) | merge(Size, Size)

pub data Node { momentum: Momentum, origin: Origin }

// `particles` has indexes into the caller's list, in rising order. The tree starts with a node for
// each of them, in that order, and goes on with the merges as they happened. Its root is last.
pub type Jet { pub readonly particles: List<Size>, pub readonly tree: List<Node> }
  claim every at, node in @tree {
    if node.origin is :merge(a, b) {
      a < at and b < at and is_sum(node.momentum, @tree[a].momentum, @tree[b].momentum)
    }
  }

spec fn is_sum(whole: Momentum, a: Momentum, b: Momentum) -> Bool {
  whole.px == a.px + b.px
    and whole.py == a.py + b.py
    and whole.pz == a.pz + b.pz
    and whole.energy == a.energy + b.energy
}

pub fn Jet.root(self) -> Node { @tree[@tree.size - 1] }
pub fn Jet.momentum(self) -> Momentum { @root().momentum }

fn Jet.with_room(size: Size) -> Jet {
  var jet = Jet { particles: [], tree: [] }
  jet.particles.reserve_exact(size)
  jet.tree.reserve_exact(2 * size - 1)
  jet
}

// Each of these returns the position of the node that it adds.
inline fn Jet.add_particle(edit self, index: Size, momentum: Momentum) -> Size {
  @particles.push(index)
  @tree.push(Node { momentum, origin: :particle(index) })
  @tree.size - 1
}

inline fn Jet.add_merge(edit self, a: Size, b: Size) -> Size {
  (first, second) = (@tree[a].momentum, @tree[b].momentum)
  origin: Origin = if is_as_hard(first, second) { :merge(a, b) } else { :merge(b, a) }
  @tree.push(Node { momentum: first.plus(second), origin })
  @tree.size - 1
}

// The same as `a.pt() >= b.pt()`, but it only takes the square roots if their rounding could
// matter.
inline fn is_as_hard(a: Momentum, b: Momentum) -> Bool {
  (own, other) = (momentum.pt_squared(a), momentum.pt_squared(b))
  if (own - other).abs() <= 1e-15 * own { return a.pt() >= b.pt() }

  own > other
}

// How many times a particle is listed in these jets.
pub spec fn appearances(jets: [Jet], index: Int) -> Int {
  jets.sum(jet => jet.particles.count(each => each == index))
}

pub type Reason =
  | along_beam   // It has no transverse momentum, and so no angle around the beam.
  | no_rapidity  // Its energy isn't above its momentum along the beam.
  | soft_jet     // Its jet was below `min_pt`.

pub data Rejected { particle: Size, reason: Reason }

pub spec fn rejections(rejected: [Rejected], index: Int) -> Int {
  rejected.count(entry => entry.particle == index)
}

// The hardest jet is first, the rejected particles are in the caller's order, and the near ties are
// in the order that they came up.
pub data Event { jets: List<Jet>, rejected: List<Rejected>, near_ties: List<NearTie> }

// Clusters some of the caller's particles, which have these indexes and momenta.
pub fn gather(
  indexes: [Size],
  momenta: [Momentum],
  measure: Measure,
  radius: Radius,
  min_pt: F64,
) -> Event {
  require indexes.size == momenta.size
  claim every index: Int {
    appearances(result.jets, index) + rejections(result.rejected, index)
      == indexes.count(each => each == index)
  }

  (found, ties) = search(momenta, measure, radius)
  (jets, rejected) = assemble(indexes, momenta, found, min_pt)
  near_ties = ties.map(tie => NearTie {
    chosen: renamed(tie.chosen, indexes),
    rival: renamed(tie.rival, indexes),
  })

  Event { jets, rejected, near_ties }
}

fn search(momenta: [Momentum], measure: Measure, radius: Radius) -> (Outcome, List<NearTie>) {
  if quick.outcome_of(momenta, measure, radius) is some(found) { return (found, []) }

  history = clustering.history(momenta, measure, radius)
  (Outcome.of(history), history.near_ties)
}

fn renamed(step: Step, indexes: [Size]) -> Step {
  match step {
    :merge(a, b) => :merge(indexes[a], indexes[b])
    :finish(a) => :finish(indexes[a])
  }
}

// The sum of a jet's particles, and how many it has.
type Tally { total: Momentum = Momentum { px: 0, py: 0, pz: 0, energy: 0 }, size: Size = 0 }

fn Tally.is_soft(self, min_pt: F64) -> Bool { @total.pt() < min_pt }

fn tallies_of(momenta: [Momentum], numbers: [u32], jet_count: Size) -> List<Tally> {
  var tallies = List.filled(jet_count, Tally {})
  for at, number in numbers {
    edit tally = tallies[number]
    tally.total = tally.total.plus(momenta[at])
    tally.size += 1
  }

  tallies
}

fn assemble(
  indexes: [Size],
  momenta: [Momentum],
  outcome: Outcome,
  min_pt: F64,
) -> (List<Jet>, List<Rejected>) {
  require indexes.size == momenta.size
  claim every index: Int {
    appearances(result.0, index) + rejections(result.1, index)
      == indexes.count(each => each == index)
  }

  numbers = outcome.jet_numbers(momenta.size)
  tallies = tallies_of(momenta, numbers, outcome.finishes.size)

  // A jet that's too soft to keep gets no tree.
  var drafts: List<Jet?> =
    tallies.map(tally => if tally.is_soft(min_pt) { none } else { some(Jet.with_room(tally.size)) })
  var rejected = List<Rejected>()
  rejected.reserve_exact(tallies.sum(tally => if tally.is_soft(min_pt) { tally.size } else { 0 }))

  // Each cluster's latest node, in its jet's tree.
  var nodes: List<Size> = List.filled(momenta.size, 0)
  for at, particle in indexes {
    if edit drafts[numbers[at]] is some(draft) {
      nodes[at] = draft.add_particle(particle, momenta[at])
    } else {
      rejected.push(Rejected { particle, reason: :soft_jet })
    }
  }

  for merge in outcome.merges {
    if edit drafts[numbers[merge.kept]] is some(draft) {
      nodes[merge.kept] = draft.add_merge(nodes[merge.kept], nodes[merge.absorbed])
    }
  }

  var jets = List<Jet>()
  for draft in take drafts {
    if take draft is some(jet) { jets.push(jet) }
  }

  jets.reverse()
  jets.sort_by(jet => -jet.momentum().pt())
  (jets, rejected)
}
