// What clustering found, in the least space that the jets can be built from.

import ./clustering { History }

// A cluster is named by the lowest index of its particles, so `kept` is the lower name.
pub data Merge { kept: u32, absorbed: u32 }

// Every merge, and the name of every jet, each in the order that they happened.
pub data Outcome { merges: List<Merge> = [], finishes: List<u32> = [] }

pub fn Outcome.of(history: History) -> Outcome {
  var outcome = Outcome {}
  for step in history.steps {
    match step {
      :merge(kept, absorbed) =>
        outcome.merges.push(Merge { kept: u32(kept), absorbed: u32(absorbed) })
      :finish(name) => outcome.finishes.push(u32(name))
    }
  }

  outcome
}

// Returns each particle's jet, as a position in `finishes`.
pub fn Outcome.jet_numbers(self, count: Size) -> List<u32> {
  var numbers = List.filled(count, u32(0))
  for at, name in @finishes { numbers[name] = u32(at) }

  // Going backward, a cluster's jet is known before those of the clusters that it absorbed.
  for merge in reverse @merges { numbers[merge.absorbed] = numbers[merge.kept] }
  numbers
}
