// What's true of the drafts while the jets are being built.

part of assembly

// After these merges, the nodes that haven't been merged are just those of the remaining clusters.
spec fn Assembly.follows(self, merges: [Merge], numbers: [u32]) -> Bool {
  @nodes.size == numbers.size and every number, draft in @drafts {
    draft.tree.is_empty() or has_open_nodes(draft.tree, number, @nodes, merges, numbers)
  }
}

spec fn is_open(name: Int, number: Int, merges: [Merge], numbers: [u32]) -> Bool {
  0 <= name < numbers.size and numbers[name] == number and survives(merges, name)
}

spec fn has_open_nodes(
  tree: [Node],
  number: Int,
  nodes: [Size],
  merges: [Merge],
  numbers: [u32],
) -> Bool {
  are_unmerged = every name, node in nodes {
    if is_open(name, number, merges, numbers) { node < tree.size and times_merged(tree, node) == 0 }
  }

  are_distinct = every name, node in nodes {
    every other in 0..name {
      if is_open(name, number, merges, numbers) and is_open(other, number, merges, numbers) {
        nodes[other] != node
      }
    }
  }

  are_all = every at in 0..tree.size {
    times_merged(tree, at) == 1
      or any name, node in nodes { node == at and is_open(name, number, merges, numbers) }
  }

  are_unmerged and are_distinct and are_all
}

spec fn draft_appearances(drafts: [Draft], index: Int) -> Int {
  drafts.sum(draft => draft.particles.count(each => each == index))
}

spec fn drafts_total(drafts: [Draft], part: Part) -> Int {
  drafts.sum(draft => leaf_total(draft.particles, draft.tree, part))
}

spec fn have_totals(
  drafts: [Draft],
  momenta: [Momentum],
  numbers: [u32],
  are_soft: [Bool],
) -> Bool {
  drafts.size == are_soft.size and every number, draft in drafts {
    if are_soft[number] {
      draft.particles.is_empty()
    } else {
      every part: Part {
        leaf_total(draft.particles, draft.tree, part) == jet_total(momenta, numbers, number, part)
      }
    }
  }
}

proof fn is_hard_enough(
  jet: Jet,
  drafts: [Draft],
  momenta: [Momentum],
  numbers: [u32],
  are_soft: [Bool],
  min_pt: F64,
) {
  require have_totals(drafts, momenta, numbers, are_soft)
  require every number, is_soft in are_soft {
    is_soft or jet_pt(momenta, numbers, number) >= min_pt
  }

  require any draft in drafts { jet.particles == draft.particles and jet.tree == draft.tree }
  claim jet.momentum().pt() >= min_pt

  if drafts.find_where(draft => jet.particles == draft.particles and jet.tree == draft.tree)
      is some(number) {
    prove jet.tree[0].origin is :particle(_)
  }
}

spec fn have_same_leaves(drafts: [Draft], before: [Draft]) -> Bool {
  drafts.size == before.size and every number, draft in drafts {
    draft.particles == before[number].particles
      and draft.tree[..draft.particles.size] == before[number].tree[..draft.particles.size]
  }
}
