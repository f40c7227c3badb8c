// Tries the quick search, and starts again with the careful one if that gives up.

import ./careful/careful
import ./momentum { Momentum }
import ./outcome { Outcome }
import ./quick/quick
import ./steps { Measure, NearTie, Radius }

// Both name the particles by their positions in the list that was searched.
pub data Findings { outcome: Outcome, near_ties: List<NearTie> }

// Every particle must have a direction, and no sum of them may overflow.
pub fn findings(momenta: [Momentum], measure: Measure, radius: Radius) -> Findings {
  if quick.outcome_of(momenta, measure, radius) is some(outcome) {
    return Findings { outcome, near_ties: [] }
  }

  history = careful.history(momenta, measure, radius)
  Findings { outcome: history.outcome(), near_ties: history.near_ties }
}

// The number of the jet that the search puts each particle in, whether or not it's kept. Claims use
// this to speak of the jets that weren't.
pub fn grouping(momenta: [Momentum], measure: Measure, radius: Radius) -> List<u32> {
  findings(momenta, measure, radius).outcome.jet_numbers(momenta.size)
}
