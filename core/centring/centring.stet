// Moves a jet to rapidity 0 and azimuth 0. Only its particles are moved and rounded. The merges are
// then made again, so that each is still an exact sum.

import ../event { too_large }
import ../jet { Draft, Jet, Node, times_merged }
import ../momentum { Momentum, Part, part_of }
import ./frame { Frame }

// The two branches of a merge may be listed either way round.
pub spec fn has_same_merges(tree: [Node], model: [Node]) -> Bool {
  tree.size == model.size and every at, node in tree {
    node.origin == model[at].origin
      or (node.origin is :merge(a, b) and model[at].origin == :merge(b, a))
  }
}

pub spec fn leaves(whole: Jet) -> [Momentum] {
  whole.tree[..whole.particles.size].map(leaf => leaf.momentum)
}

// The highest and the lowest sum that any group of these can have both fit in an Int.
pub spec fn any_group_fits(momenta: [Momentum], part: Part) -> Bool {
  momenta.sum(p => max(part_of(p, part), 0)) <= Int.max_value()
    and momenta.sum(p => min(part_of(p, part), 0)) >= Int.min_value()
}

pub fn centre(whole: Jet) -> Jet {
  frame = Frame(whole.momentum())
  momenta =
    whole.particle_nodes().map(leaf => { frame.moved(leaf.momentum) else fail too_large(whole) })

  if not every_sum_fits(momenta) { fail too_large(whole) }
  with_leaves(whole, momenta)
}

// Trimming adds the particles up in other groups than the tree does, so any group has to fit. Their
// energies bound their pz.
fn every_sum_fits(momenta: [Momentum]) -> Bool {
  proved require every p in momenta { p.has_rapidity() }
  claim result
    == (any_group_fits(momenta, :px)
      and any_group_fits(momenta, :py)
      and any_group_fits(momenta, :pz)
      and any_group_fits(momenta, :energy))

  proof energies_bound_pz(momenta)

  // Without these, an importer's search only just finds the proof.
  prove extremes_fit(momenta, p => p.px) == any_group_fits(momenta, :px)
  prove extremes_fit(momenta, p => p.py) == any_group_fits(momenta, :py)
  prove extremes_fit(momenta, p => p.energy) == any_group_fits(momenta, :energy)

  extremes_fit(momenta, p => p.px)
    and extremes_fit(momenta, p => p.py)
    and extremes_fit(momenta, p => p.energy)
}

proof fn energies_bound_pz(momenta: [Momentum]) {
  require every p in momenta { -p.energy < p.pz < p.energy }
  claim momenta.sum(p => max(p.pz, 0)) <= momenta.sum(p => max(p.energy, 0))
  claim -momenta.sum(p => min(p.pz, 0)) <= momenta.sum(p => max(p.energy, 0))
}

fn extremes_fit(momenta: [Momentum], part: pure fn(Momentum) -> Int) -> Bool {
  momenta.sum(p => i128(max(part(p), 0))) <= Int.max_value()
    and momenta.sum(p => i128(min(part(p), 0))) >= Int.min_value()
}

// The same particles and merges, with these momenta for the particles.
fn with_leaves(whole: Jet, momenta: [Momentum]) -> Jet {
  proved require momenta.size == whole.particles.size
  proved require every p in momenta { p.has_rapidity() }
  claim result.particles == whole.particles and has_same_merges(result.tree, whole.tree)
  claim leaves(result) == momenta
  claim every node in result.tree { node.momentum.has_rapidity() }

  var draft = Draft.with_room(momenta.size)
  for at, particle in whole.particles {
    invariant draft.particles == whole.particles[..at] and draft.tree.size == at
    invariant every leaf in 0..at { draft.tree[leaf].momentum == momenta[leaf] }

    _ = draft.add_particle(particle, momenta[at])
  }

  for at in momenta.size..whole.tree.size {
    invariant draft.particles == whole.particles and has_same_merges(draft.tree, whole.tree[..at])
    invariant every leaf, p in momenta { draft.tree[leaf].momentum == p }
    invariant every node in draft.tree { node.momentum.has_rapidity() }

    :merge(harder, softer) = whole.tree[at].origin else panic("a tree's particles come first")
    _ = draft.add_merge(harder, softer)
  }

  prove every at in 0..whole.tree.size {
    times_merged(draft.tree, at) == times_merged(whole.tree, at)
  } by {
    are_merged_as_often(draft.tree, whole.tree, at)
  }

  draft.finish()
}

proof fn are_merged_as_often(tree: [Node], model: [Node], at: Int) {
  require has_same_merges(tree, model)
  claim times_merged(tree, at) == times_merged(model, at)

  if tree.size > 0 {
    are_merged_as_often(tree[..tree.size - 1], model[..model.size - 1], at)
  }
}
