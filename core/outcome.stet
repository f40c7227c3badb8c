// What clustering found, in the least space that the jets can be built from.

import ./clustering { History }
import ./momentum { Momentum }

// A cluster is named by the lowest index of its particles, so `kept` is the lower name.
pub data Merge { kept: u32, absorbed: u32 }

pub data Finished { name: u32, pt: F64 }

// Every merge, and the jets that are hard enough to keep, each in the order that they happened.
pub data Outcome { merges: List<Merge> = [], jets: List<Finished> = [] }

pub inline fn Outcome.finish(edit self, name: u32, momentum: Momentum, min_pt: F64) {
  pt = momentum.pt()
  if pt >= min_pt { @jets.push(Finished { name, pt }) }
}

// The outcome of taking these steps, from particles that have these momenta.
pub fn Outcome.of(history: History, take momenta: List<Momentum>, min_pt: F64) -> Outcome {
  var outcome = Outcome {}
  for step in history.steps {
    match step {
      :merge(kept, absorbed) => {
        momenta[kept] = momenta[kept].plus(momenta[absorbed])
        outcome.merges.push(Merge { kept: u32(kept), absorbed: u32(absorbed) })
      }
      :finish(name) => outcome.finish(u32(name), momenta[name], min_pt)
    }
  }

  outcome
}
