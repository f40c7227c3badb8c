// Why a particle is in no jet. Screening, assembly and pileup correction each give some reasons.

// A transverse momentum, in the same unit as the particles'.
pub type Threshold = F64 where it >= 0.0

pub type Reason =
  | along_beam    // It has no transverse momentum, and so no angle around the beam.
  | no_rapidity   // Its energy isn't above its momentum along the beam.
  | soft_jet      // Its jet was below `min_pt`.
  | beyond_limit  // Its |rapidity| isn't below the limit that pileup correction was given.
  | all_pileup    // Its jet's share of the pileup has at least the jet's transverse momentum.

pub data Rejected { particle: Size, reason: Reason }

pub spec fn rejections(rejected: [Rejected], index: Int) -> Int {
  rejected.count(entry => entry.particle == index)
}

// Adds more rejections, and leaves them all in the caller's order.
pub inline fn add_in_order(edit rejected: List<Rejected>, take more: List<Rejected>) {
  rejected.append(more)
  rejected.sort_by_int(entry => entry.particle)
}
