fn outcome_of(merges: [(u32, u32)], finishes: [u32]) -> Outcome {
  Outcome { merges: merges.map(((kept, absorbed)) => Merge { kept, absorbed }), finishes }
}

fn accounts_for_three(merges: [(u32, u32)], finishes: [u32]) -> Bool {
  outcome_of(merges, finishes).accounts_for(3)
}

test accounts_for_three {
  [], [2, 0, 1]            => true
  [(1, 2), (0, 1)], [0]    => true
  [(0, 1), (1, 2)], [0]    => false  // 1 merges after it has gone.
  [(0, 2), (1, 2)], [0, 1] => false  // 2 is in two jets.
  [(0, 1)], [0]            => false  // 2 is lost.
  [(0, 1)], [0, 2, 2]      => false
  [(0, 1)], [0, 1, 2]      => false
  [(1, 1)], [0, 2]         => false
  [(0, 3)], [0, 1, 2]      => false
}

expect outcome_of([(1, 3), (0, 1)], [2, 0]).jet_numbers(4) == [1, 1, 0, 1]
