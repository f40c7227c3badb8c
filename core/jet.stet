// Jets and their merge trees.

import ./momentum { Momentum }

// A particle has its index in the caller's list. A merge has the positions of its two branches in
// the same tree, with the harder one first.
pub type Origin = particle(Size) | merge(Size, Size)

pub data Node { momentum: Momentum, origin: Origin }

// `particles` has indexes into the caller's list, in rising order. The tree starts with a node for
// each of them, in that order, and goes on with the merges as they happened. Its root is last.
pub type Jet { pub readonly particles: List<Size>, pub readonly tree: List<Node> }
  claim every at, node in @tree {
    if node.origin is :merge(a, b) {
      a < at and b < at and is_sum(node.momentum, @tree[a].momentum, @tree[b].momentum)
    }
  }

spec fn is_sum(whole: Momentum, a: Momentum, b: Momentum) -> Bool {
  whole.px == a.px + b.px
    and whole.py == a.py + b.py
    and whole.pz == a.pz + b.pz
    and whole.energy == a.energy + b.energy
}

pub fn Jet.root(self) -> Node { @tree[@tree.size - 1] }
pub fn Jet.momentum(self) -> Momentum { @root().momentum }

internal fn Jet.with_room(size: Size) -> Jet {
  var jet = Jet { particles: [], tree: [] }
  jet.particles.reserve_exact(size)
  jet.tree.reserve_exact(2 * size - 1)
  jet
}

// Each of these returns the position of the node that it adds.
internal inline fn Jet.add_particle(edit self, index: Size, momentum: Momentum) -> Size {
  @particles.push(index)
  @tree.push(Node { momentum, origin: :particle(index) })
  @tree.size - 1
}

internal inline fn Jet.add_merge(edit self, a: Size, b: Size) -> Size {
  (first, second) = (@tree[a].momentum, @tree[b].momentum)
  origin: Origin = if is_as_hard(first, second) { :merge(a, b) } else { :merge(b, a) }
  @tree.push(Node { momentum: first.plus(second), origin })
  @tree.size - 1
}

// The same as `a.pt() >= b.pt()`, but it only takes the square roots if their rounding could
// matter.
inline fn is_as_hard(a: Momentum, b: Momentum) -> Bool {
  (own, other) = (momentum.pt_squared(a), momentum.pt_squared(b))
  if (own - other).abs() <= 1e-15 * own { return a.pt() >= b.pt() }

  own > other
}

// How many times a particle is listed in these jets.
pub spec fn appearances(jets: [Jet], index: Int) -> Int {
  jets.sum(jet => jet.particles.count(each => each == index))
}
