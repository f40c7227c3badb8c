// Jets and their merge trees, built from the steps that clustering took.

import ./clustering { Measure, NearTie, Radius, Step }
import ./momentum { Momentum }

// A particle has its index in the caller's list. A merge has the positions of its two branches in
// the same tree, with the harder one first.
pub type Origin = particle(Size) | merge(Size, Size)

pub data Node { momentum: Momentum, origin: Origin }

// `particles` has indexes into the caller's list, in rising order. The tree starts with a node for
// each of them, in that order, and goes on with the merges as they happened. Its root is last.
pub type Jet { pub readonly particles: List<Size>, pub readonly tree: List<Node> }
  claim every at, node in @tree {
    if node.origin is :merge(a, b) {
      a < at and b < at and is_sum(node.momentum, @tree[a].momentum, @tree[b].momentum)
    }
  }

spec fn is_sum(whole: Momentum, a: Momentum, b: Momentum) -> Bool {
  whole.px == a.px + b.px
    and whole.py == a.py + b.py
    and whole.pz == a.pz + b.pz
    and whole.energy == a.energy + b.energy
}

pub fn Jet.root(self) -> Node { @tree[@tree.size - 1] }
pub fn Jet.momentum(self) -> Momentum { @root().momentum }

// Each of these returns the position of the node that it adds.
fn Jet.add_particle(edit self, index: Size, momentum: Momentum) -> Size {
  @particles.push(index)
  @tree.push(Node { momentum, origin: :particle(index) })
  @tree.size - 1
}

fn Jet.add_merge(edit self, a: Size, b: Size) -> Size {
  (first, second) = (@tree[a].momentum, @tree[b].momentum)
  origin: Origin = if first.pt() >= second.pt() { :merge(a, b) } else { :merge(b, a) }
  @tree.push(Node { momentum: first.plus(second), origin })
  @tree.size - 1
}

// How many times a particle is listed in these jets.
pub spec fn appearances(jets: [Jet], index: Int) -> Int {
  jets.sum(jet => jet.particles.count(each => each == index))
}

// Clusters some of the caller's particles, which have these indexes and momenta. The hardest jet
// comes first.
pub fn gather(
  indexes: [Size],
  momenta: [Momentum],
  measure: Measure,
  radius: Radius,
) -> (List<Jet>, List<NearTie>) {
  require indexes.size == momenta.size
  claim every index: Int {
    appearances(result.0, index) == indexes.count(each => each == index)
  }

  history = clustering.history(momenta, measure, radius)
  var jets = assemble(indexes, momenta, history.steps)
  jets.sort_by(jet => -jet.momentum().pt())
  near_ties = history.near_ties.map(tie => NearTie {
    chosen: renamed(tie.chosen, indexes),
    rival: renamed(tie.rival, indexes),
  })

  (jets, near_ties)
}

fn renamed(step: Step, indexes: [Size]) -> Step {
  match step {
    :merge(a, b) => :merge(indexes[a], indexes[b])
    :finish(a) => :finish(indexes[a])
  }
}

fn assemble(indexes: [Size], momenta: [Momentum], steps: [Step]) -> List<Jet> {
  require indexes.size == momenta.size
  claim every index: Int {
    appearances(result, index) == indexes.count(each => each == index)
  }

  // Going backward, a cluster's jet is known before those of the clusters that it absorbed.
  var jets = List<Jet>(), jet_of = List.filled(momenta.size, 0)
  for step in reverse steps {
    match step {
      :merge(kept, absorbed) => jet_of[absorbed] = jet_of[kept]
      :finish(cluster) => {
        jet_of[cluster] = jets.size
        jets.push(Jet { particles: [], tree: [] })
      }
    }
  }

  var node_of = List<Size>()
  for at, momentum in momenta {
    invariant every index: Int {
      appearances(jets, index) == indexes[..at].count(each => each == index)
    }

    node_of.push(jets[jet_of[at]].add_particle(indexes[at], momentum))
  }

  for step in steps {
    if step is :merge(kept, absorbed) {
      node_of[kept] = jets[jet_of[kept]].add_merge(node_of[kept], node_of[absorbed])
    }
  }

  jets
}
