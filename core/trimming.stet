// Finds a jet's inner branches, and removes the weak ones.
//
// An anti-kT tree mostly grows one particle at a time, so it doesn't show where a jet's prongs are.
// The kT measure does, since it merges the soft particles first.

import ./clustering { NearTie, Radius }
import ./event { Event, gather }
import ./jet { Jet }
import ./momentum { Momentum }

pub type Fraction = F64 where 0.0 <= it <= 1.0

// The branches are narrow jets, with the hardest first. `momentum` is the sum of those that were
// kept, and the near ties are those that came up in finding the branches.
pub data Trimmed {
  momentum: Momentum,
  kept: List<Jet>,
  removed: List<Jet>,
  near_ties: List<NearTie>,
}

// The indexes of the particles that were kept, in rising order.
pub fn Trimmed.particles(self) -> List<Size> { @kept.flat_map(branch => branch.particles).sorted() }

pub fn trim(whole: Jet, radius: Radius, min_fraction: Fraction) -> Trimmed {
  // Most jets of a sparse event are single particles, and aren't worth setting up a search for.
  if whole.particles.size == 1 {
    return Trimmed { momentum: whole.momentum(), kept: [whole], removed: [], near_ties: [] }
  }

  momenta = whole.tree[..whole.particles.size].map(node => node.momentum)
  Event { jets: branches, rejected, near_ties } = gather(whole.particles, momenta, :kt, radius, 0.0)
  if not rejected.is_empty() { panic("no branch is below a threshold of 0") }

  (kept, removed) = split_off_weak(branches, whole.momentum().pt(), min_fraction)
  Trimmed {
    momentum: Momentum.total(kept.map(branch => branch.momentum())),
    kept,
    removed,
    near_ties,
  }
}

// The branches come with the hardest first. That one is the jet's core, and stays even if it's
// weak. So does any that's just as hard, since their order is arbitrary.
fn split_off_weak(
  take branches: List<Jet>,
  whole_pt: F64,
  min_fraction: Fraction,
) -> (List<Jet>, List<Jet>) {
  require not branches.is_empty()
  claim result.0 + result.1 == old branches
  claim not result.0.is_empty()

  hardest_pt = branches[0].momentum().pt()
  strong = branches.find_where(
    branch => branch.momentum().pt() < hardest_pt and is_weak(branch, whole_pt, min_fraction)
  ) else branches.size

  weak = branches.split_off(strong)
  (branches, weak)
}

// Dividing, and not multiplying, makes 7 out of 100 exactly 0.07.
fn is_weak(branch: Jet, whole_pt: F64, min_fraction: Fraction) -> Bool {
  branch.momentum().pt() / whole_pt < min_fraction
}
