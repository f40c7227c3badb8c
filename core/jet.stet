// Jets and their merge trees.

part proofs/jet

import ./momentum { Momentum, Part, part_of }

// A particle has its index in the caller's list. A merge has the positions of its two branches in
// the same tree, with the harder one first.
pub type Origin = particle(Size) | merge(Size, Size)

pub data Node { momentum: Momentum, origin: Origin }

// `particles` has indexes into the caller's list, in rising order. The tree starts with a node for
// each of them, in that order, and goes on with the merges as they happened. Its root is last.
pub type Jet { pub readonly particles: List<Size>, pub readonly tree: List<Node> }
  claim is_forest(@particles, @tree) and has_one_root(@tree)

// The particles' nodes come first. Each later one is the sum of two before it.
pub spec fn is_forest(particles: [Size], tree: [Node]) -> Bool {
  particles.size <= tree.size
    and (every at, index in particles { tree[at].origin == :particle(index) })
    and every at in particles.size..tree.size {
      tree[at].origin is :merge(a, b)
        and a < at
        and b < at
        and is_sum(tree[at].momentum, tree[a].momentum, tree[b].momentum)
    }
}

// Every node but the last is a branch of exactly one merge.
pub spec fn has_one_root(tree: [Node]) -> Bool {
  tree.size > 0 and every at in 0..tree.size - 1 { times_merged(tree, at) == 1 }
}

pub spec fn times_merged(tree: [Node], at: Int) -> Int {
  tree.sum(node => if node.origin is :merge(a, b) { Int(a == at) + Int(b == at) } else { 0 })
}

spec fn is_sum(whole: Momentum, a: Momentum, b: Momentum) -> Bool {
  whole.px == a.px + b.px
    and whole.py == a.py + b.py
    and whole.pz == a.pz + b.pz
    and whole.energy == a.energy + b.energy
}

pub spec fn leaf_total(particles: [Size], tree: [Node], part: Part) -> Int {
  tree[..min(particles.size, tree.size)].sum(node => part_of(node.momentum, part))
}

// Each leaf is one of the particles that have these indexes and momenta.
pub spec fn are_among(
  particles: [Size],
  tree: [Node],
  indexes: [Size],
  momenta: [Momentum],
) -> Bool {
  particles.size <= tree.size
    and indexes.size == momenta.size
    and every leaf, particle in particles {
      any at, index in indexes { index == particle and momenta[at] == tree[leaf].momentum }
    }
}

// Each leaf has the momentum of the caller's particle that it names.
pub spec fn Jet.is_made_of(self, source: [Momentum]) -> Bool {
  every leaf, index in @particles {
    index < source.size and @tree[leaf].momentum == source[index]
  }
}

pub spec fn total_of(source: [Momentum], indexes: [Size], part: Part) -> Int {
  indexes.sum(index => if index < source.size { part_of(source[index], part) } else { 0 })
}

pub proof fn is_the_sum_of_its_particles(jet: Jet, source: [Momentum], part: Part) {
  require jet.is_made_of(source)
  claim part_of(jet.momentum(), part) == total_of(source, jet.particles, part)
}

pub fn Jet.root(self) -> Node {
  claim never panics

  @tree[@tree.size - 1]
}

pub fn Jet.momentum(self) -> Momentum {
  claim never panics
  claim every part: Part { part_of(result, part) == leaf_total(@particles, @tree, part) } by {
    root_is_the_total(@particles, @tree, part)
  }

  @root().momentum
}

// The node of each of the jet's particles, in the order of `particles`.
internal inline fn Jet.particle_nodes(self) -> [Node] { @tree[..@particles.size] }

// A jet whose clusters haven't all been merged yet.
pub type Draft { pub readonly particles: List<Size>, pub readonly tree: List<Node> }
  claim is_forest(@particles, @tree)

pub fn Draft.with_room(size: Size) -> Draft {
  claim result.tree.is_empty()

  var draft = Draft { particles: [], tree: [] }
  draft.particles.reserve_exact(size)
  draft.tree.reserve_exact(max(2 * size - 1, 0))
  draft
}

// Each of these two returns the position of the node that it adds.
pub inline fn Draft.add_particle(edit self, index: Size, momentum: Momentum) -> Size {
  proved require @tree.size == @particles.size

  @particles.push(index)
  @tree.push(Node { momentum, origin: :particle(index) })
  @tree.size - 1
}

pub inline fn Draft.add_merge(edit self, a: Size, b: Size) -> Size {
  claim result == old @tree.size and @tree.size == result + 1
  claim @particles == old @particles and @tree[..result] == old @tree
  claim times_merged(@tree, result) == 0
  claim every at in 0..result {
    times_merged(@tree, at) == times_merged(old @tree, at) + Int(at == a) + Int(at == b)
  }

  (first, second) = (@tree[a].momentum, @tree[b].momentum)
  origin: Origin = if is_as_hard(first, second) { :merge(a, b) } else { :merge(b, a) }
  @tree.push(Node { momentum: first.plus(second), origin })
  @tree.size - 1
}

pub fn Draft.finish(take self) -> Jet {
  proved require has_one_root(@tree)

  Draft { particles, tree } = take self
  Jet { particles, tree }
}

// The same as `a.pt() >= b.pt()`, but it only takes the square roots if their rounding could
// matter.
inline fn is_as_hard(a: Momentum, b: Momentum) -> Bool {
  (own, other) = (momentum.pt_squared(a), momentum.pt_squared(b))
  if (own - other).abs() <= 1e-15 * own { return a.pt() >= b.pt() }

  own > other
}

// How many times a particle is listed in these jets.
pub spec fn appearances(jets: [Jet], index: Int) -> Int {
  jets.sum(jet => jet.particles.count(each => each == index))
}

pub spec fn jets_total(jets: [Jet], part: Part) -> Int {
  jets.sum(jet => leaf_total(jet.particles, jet.tree, part))
}

pub spec fn are_hardest_first(jets: [Jet]) -> Bool {
  every at, jet in jets {
    every earlier in 0..at { jets[earlier].momentum().pt() >= jet.momentum().pt() }
  }
}
