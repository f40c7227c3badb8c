// Finds a jet's inner branches, and removes the weak ones.
//
// An anti-kT tree mostly grows one particle at a time, so it doesn't show where a jet's prongs are.
// The kT measure does, since it merges the soft particles first.

import ./event { Event, gather }
import ./jet { Jet, appearances, are_hardest_first, jets_total, leaf_total, total_of }
import ./momentum { Momentum, Part, is_pt, part_of, sum_by }
import ./steps { NearTie, Radius }

pub type Fraction = F64 where 0.0 <= it <= 1.0

// A share is the ratio of two rounded square roots, so one that's exactly `min_fraction` can come
// out a little lower. It's never as low as this times `min_fraction`.
const rounding_margin = 1.0 - 1e-15

// The branches are narrow jets, with the hardest first. `momentum` is the sum of those that were
// kept, and the near ties are those that came up in finding the branches.
pub data Trimmed {
  momentum: Momentum,
  kept: List<Jet>,
  removed: List<Jet>,
  near_ties: List<NearTie>,
}

// The indexes of the particles that were kept, in rising order.
pub fn Trimmed.particles(self) -> List<Size> {
  claim is_permutation(result, @kept.flat_map(branch => branch.particles))

  @kept.flat_map(branch => branch.particles).sorted()
}

pub proof fn kept_particles_add_up(trimmed: Trimmed, source: [Momentum], part: Part) {
  require every branch in trimmed.kept { branch.is_made_of(source) }
  claim jets_total(trimmed.kept, part) == total_of(source, trimmed.particles(), part)

  branches_add_up(trimmed.kept, source, part)
}

proof fn branches_add_up(branches: [Jet], source: [Momentum], part: Part) {
  require every branch in branches { branch.is_made_of(source) }
  claim jets_total(branches, part)
    == total_of(source, branches.flat_map(branch => branch.particles), part)

  if branches.last() is some(last) {
    branches_add_up(branches[..branches.size - 1], source, part)
    jet.is_the_sum_of_its_particles(last, source, part)
  }
}

pub fn trim(whole: Jet, radius: Radius, min_fraction: Fraction) -> Trimmed {
  claim every part: Part {
    part_of(result.momentum, part) == jets_total(result.kept, part)
  }

  claim every part: Part {
    jets_total(result.kept + result.removed, part) == part_of(whole.momentum(), part)
  }

  // Most jets of a sparse event are single particles, and aren't worth setting up a search for.
  if whole.particles.size == 1 {
    return Trimmed { momentum: whole.momentum(), kept: [whole], removed: [], near_ties: [] }
  }

  momenta = whole.particle_nodes().map(node => node.momentum)
  Event { jets: branches, near_ties, .. } = gather(whole.particles, momenta, :kt, radius, 0.0)
  (kept, removed) =
    split_off_weak(branches, branch => branch.momentum(), whole.momentum().pt(), min_fraction)
  Trimmed { momentum: sum_by(kept, branch => branch.momentum()), kept, removed, near_ties }
}

// All of a jet's branches, and the near ties that came up in finding them. No branch is weak at a
// fraction of 0, so that trims nothing away.
pub inline fn branches_of(whole: Jet, radius: Radius) -> (List<Jet>, List<NearTie>) {
  Trimmed { kept, near_ties, .. } = trim(whole, radius, 0.0)
  (kept, near_ties)
}

// `judged` gives the momentum that a branch is judged by, and the hardest comes first. That one is
// the jet's core, and stays even if it's weak. So does any that's just as hard, since their order
// is arbitrary.
pub fn split_off_weak<Branch: Owned>(
  take branches: List<Branch>,
  judged: pure fn(Branch) -> Momentum,
  whole_pt: F64,
  min_fraction: Fraction,
) -> (List<Branch>, List<Branch>) {
  require not branches.is_empty()
  proved require is_pt(whole_pt)
  proved require every at, branch in branches {
    every earlier in 0..at { judged(branches[earlier]).pt() >= judged(branch).pt() }
  }

  claim identical(result.0 + result.1, old branches)
  claim not result.0.is_empty()
  claim every at, branch in old branches {
    (at >= result.0.size)
      == (judged(branch).pt() < judged(result.0[0]).pt()
        and whole_pt > 0.0
        and judged(branch).pt() / whole_pt < min_fraction * rounding_margin)
  }

  claim if min_fraction == 0.0 { result.1.is_empty() }

  least_share: Fraction = min_fraction * rounding_margin
  hardest_pt = judged(branches[0]).pt()
  strong = branches.find_where(branch => {
    pt = judged(branch).pt()
    pt < hardest_pt and is_weak(pt, whole_pt, least_share)
  }) else branches.size

  prove every at in strong..branches.size {
    judged(branches[at]).pt() / whole_pt < least_share and least_share > 0.0
  } by {
    softer_is_weak_too(
      judged(branches[at]).pt(),
      judged(branches[strong]).pt(),
      whole_pt,
      least_share,
    )
  }

  weak = branches.split_off(strong)
  (branches, weak)
}

fn is_weak(pt: F64, whole_pt: F64, least_share: Fraction) -> Bool {
  whole_pt > 0.0 and pt / whole_pt < least_share
}

proof fn softer_is_weak_too(softer: F64, weak: F64, whole: F64, least_share: Fraction) {
  require is_pt(softer), is_pt(weak), is_pt(whole)
  require softer <= weak, whole > 0.0, weak / whole < least_share
  claim softer / whole < least_share and least_share > 0.0
}
