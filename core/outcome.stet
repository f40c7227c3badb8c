// What clustering found, in the least space that the jets can be built from.

// A cluster is named by the lowest index of its particles, so `kept` is the lower name.
pub data Merge { kept: u32, absorbed: u32 }

// Every merge, and the name of every jet, each in the order that they happened.
pub data Outcome { merges: List<Merge> = [], finishes: List<u32> = [] }

// Whether the cluster with this name is still there after these merges.
pub spec fn survives(merges: [Merge], name: Int) -> Bool {
  every merge in merges { merge.absorbed != name }
}

// Each merge joins two clusters that are still there.
pub spec fn are_in_turn(merges: [Merge], count: Int) -> Bool {
  every at, merge in merges {
    merge.kept < merge.absorbed < count
      and survives(merges[..at], merge.kept)
      and survives(merges[..at], merge.absorbed)
  }
}

// The merges are in turn, and each cluster that they leave is finished once.
pub spec fn Outcome.is_complete(self, count: Int) -> Bool {
  are_in_turn(@merges, count)
    and (every name in @finishes { name < count and survives(@merges, name) })
    and (every at, name in @finishes {
      every earlier in 0..at { @finishes[earlier] != name }
    })
    and (every name in 0..count {
      if survives(@merges, name) {
        any each in @finishes { each == name }
      }
    })
}

// Only parts of the searches are proved, and not that their steps are complete. So the proofs about
// jets start from this check.
pub fn Outcome.accounts_for(self, count: Size) -> Bool {
  claim never panics
  claim result == @is_complete(count)

  var is_there = List.filled(count, true)
  for at, merge in @merges {
    invariant are_in_turn(@merges[..at], count)

    // Until the finishes, a cluster only goes by being absorbed.
    invariant every name in 0..count { is_there[name] == survives(@merges[..at], name) }

    if not (merge.kept < merge.absorbed < count) { return false }
    if not (is_there[merge.kept] and is_there[merge.absorbed]) { return false }
    is_there[merge.absorbed] = false
  }

  for at, name in @finishes {
    invariant every each in @finishes[..at] { each < count and survives(@merges, each) }
    invariant every later in 0..at {
      every earlier in 0..later { @finishes[earlier] != @finishes[later] }
    }

    invariant every other in 0..count {
      is_there[other]
        == (survives(@merges, other) and every each in @finishes[..at] { each != other })
    }

    if name >= count or not is_there[name] { return false }
    is_there[name] = false
  }

  not is_there.has(true)
}

// Each jet has its position in `finishes` as its number, and so does all that was merged into it.
pub spec fn Outcome.is_numbered_by(self, numbers: [u32]) -> Bool {
  (every at, name in @finishes { name < numbers.size and numbers[name] == at })
    and every merge in @merges {
      merge.kept < merge.absorbed < numbers.size and numbers[merge.kept] == numbers[merge.absorbed]
    }
}

// Returns each particle's jet, as a position in `finishes`.
pub fn Outcome.jet_numbers(self, count: Size) -> List<u32> {
  claim result.size == count
  claim if @is_complete(count) { @is_numbered_by(result) }

  var numbers = List.filled(count, u32(0))
  for at, name in @finishes {
    invariant if @is_complete(count) {
      every done in 0..at { numbers[@finishes[done]] == done }
    }

    numbers[name] = u32(at)
  }

  // Going backward, a cluster's jet is known before those of the clusters that it absorbed.
  for merge in reverse @merges { numbers[merge.absorbed] = numbers[merge.kept] }

  numbers
}
