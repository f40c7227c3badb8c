// The terms that every search works in. A search repeatedly takes the least distant step, which
// merges a pair of clusters or finishes one as a jet.
//
// Two clusters are as distant as their separation times the lesser of their weights, and a cluster
// is as distant from the beam as the radius times its weight. Those are the square roots of the
// textbook's distances, times the radius, so they sort the same way.

import ./momentum { Momentum }

pub type Measure = anti_kt | kt
pub type Radius = F64 where it > 0.0 and it.is_finite()

// A cluster is named by the lowest index of its particles, and a merge has the lower name first.
pub type Step = merge(Size, Size) | finish(Size)

// A step that was taken, and another that rounding could have put first.
pub data NearTie { chosen: Step, rival: Step }

// Any transverse momentum but 0 is at least 1. This stands in for 0, to keep every weight finite.
const least_pt = 1e-6

pub fn Measure.weight(self, momentum: Momentum) -> F64 {
  pt = max(momentum.pt(), least_pt)
  match self {
    :anti_kt => 1.0 / pt
    :kt => pt
  }
}
