// Why a tree's root is the sum of its leaves: no merge changes the total of the unmerged nodes.

part of jet

pub proof fn new_node_is_unmerged(particles: [Size], tree: [Node], at: Int) {
  require is_forest(particles, tree), at >= tree.size - 1 or tree.size == particles.size
  claim times_merged(tree, at) == 0
}

// The total of the first `count` nodes, with each counted once for every merge that it's in.
spec fn merged_total(tree: [Node], merges: [Node], count: Int, part: Part) -> Int {
  if count <= 0 or count > tree.size { return 0 }

  merged_total(tree, merges, count - 1, part)
    + times_merged(merges, count - 1) * part_of(tree[count - 1].momentum, part)
}

proof fn merge_adds_its_branches(tree: [Node], at: Int, a: Size, b: Size, count: Int, part: Part) {
  require 0 <= at < tree.size, tree[at].origin == :merge(a, b), 0 <= count <= tree.size
  claim merged_total(tree, tree[..at + 1], count, part)
    == merged_total(tree, tree[..at], count, part)
      + (if a < count { part_of(tree[a].momentum, part) } else { 0 })
      + (if b < count { part_of(tree[b].momentum, part) } else { 0 })

  if count > 0 { merge_adds_its_branches(tree, at, a, b, count - 1, part) }
}

proof fn evenly_merged(tree: [Node], merges: [Node], count: Int, times: Int, part: Part) {
  require 0 <= count <= tree.size, 0 <= times <= 1
  require every at in 0..count { times_merged(merges, at) == times }
  claim merged_total(tree, merges, count, part)
    == if times == 0 { 0 } else { tree[..count].sum(node => part_of(node.momentum, part)) }

  if count > 0 { evenly_merged(tree, merges, count - 1, times, part) }
}

proof fn unmerged_total_is_kept(particles: [Size], tree: [Node], count: Int, part: Part) {
  require is_forest(particles, tree), particles.size <= count <= tree.size
  claim tree[..count].sum(node => part_of(node.momentum, part))
      - merged_total(tree, tree[..count], tree.size, part)
    == leaf_total(particles, tree, part)

  if count == particles.size {
    evenly_merged(tree, tree[..count], tree.size, 0, part)
  } else if tree[count - 1].origin is :merge(a, b) {
    unmerged_total_is_kept(particles, tree, count - 1, part)
    merge_adds_its_branches(tree, count - 1, a, b, tree.size, part)
  }
}

proof fn root_is_the_total(particles: [Size], tree: [Node], part: Part) {
  require is_forest(particles, tree), has_one_root(tree)
  claim part_of(tree[tree.size - 1].momentum, part) == leaf_total(particles, tree, part)

  unmerged_total_is_kept(particles, tree, tree.size, part)
  new_node_is_unmerged(particles, tree, tree.size - 1)
  evenly_merged(tree, tree, tree.size - 1, 1, part)
}
