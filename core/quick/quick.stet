// Takes the same steps as `careful.history`, in far less time, as long as none is a near tie.
//
// It decides in F32 wherever one step is clearly the best, and settles a close call in F64. If that
// turns out to be a near tie it gives up, and leaves the whole event to the careful version.

import ../momentum { Momentum }
import ../outcome { Outcome }
import ../steps { Measure, Radius }
import ./all_pairs
import ./by_belts

// From π up, a merge could cancel all transverse momentum, and leave a cluster with no position.
const widest_radius = 3.0

// Up to this many particles, it's quickest to compare all pairs.
table all_pairs_limit(measure: Measure) -> Size {
  :anti_kt => 200
  :kt      => 800
}

// Every particle must have a direction, and no sum of them may overflow.
pub fn outcome_of(momenta: [Momentum], measure: Measure, radius: Radius) -> Outcome? {
  if momenta.is_empty() { return Outcome {} }
  if radius > widest_radius { return none }
  if momenta.size <= all_pairs_limit(measure) {
    return all_pairs.outcome_of(momenta, measure, radius)
  }

  by_belts.outcome_of(momenta, measure, radius)
}
