// Settles a choice of step that's too close for the quick search's F32, by measuring again in F64.

import ../contest { Candidate, Contest }
import ../direction { Direction }
import ../momentum { Momentum }
import ../steps { Measure, Radius }

// A search gives up on a close call with more steps than this. So many are seldom close by chance,
// and they'd all be measured again at each later step, which is slower than the careful search. The
// number only affects speed.
pub const most_close_steps = 64

// The best of the steps between these pairs of clusters, unless it's in a near tie with another.
pub fn clear_best(
  pairs: [(u32, u32)],
  momentum_of: fn(u32) -> Momentum,
  measure: Measure,
  radius: Radius,
) -> (u32, u32)? {
  var steps = pairs.map(((a, b)) => (min(a, b), max(a, b))).sorted()
  steps.dedup()
  if steps.size == 1 { return steps[0] }

  candidates = List.filled_by(steps.size, at => {
    (a, b) = steps[at]
    (own, other) = (momentum_of(a), momentum_of(b))
    separation = if a == b { radius } else { Direction(own).separation(Direction(other)) }
    Candidate(u32(at), separation, min(measure.weight(own), measure.weight(other)))
  })

  steps[try clear_winner(candidates)]
}

// The partner of a candidate that's certainly better than all the others. With no candidates
// there's none, so a quick search whose bounds have let it down gives up, and the careful one takes
// over.
fn clear_winner(candidates: [Candidate]) -> u32? {
  spec are_ranges = every each in candidates {
    0.0 <= each.at_least <= each.at_most < F64.infinity()
  }

  claim never panics
  claim if are_ranges {
    match result {
      some(partner) => any at, each in candidates {
        each.partner == partner and is_clear(candidates, at)
      }
      none => every at in 0..candidates.size { not is_clear(candidates, at) }
    }
  }

  var contest = Contest { best: try candidates.first() }
  spec var best_at = 0
  for at in 1..candidates.size {
    invariant 0 <= best_at < at and identical(contest.best, candidates[best_at])
    invariant if are_ranges { has_the_second(contest, candidates[..at], best_at) }

    spec best_at = if candidates[at].at_least < contest.best.at_least { at } else { best_at }
    contest.enter(candidates[at])
  }

  if contest.rival() is none { contest.best.partner } else { none }
}

spec fn is_clear(candidates: [Candidate], at: Int) -> Bool {
  0 <= at < candidates.size
    and every other, each in candidates { other == at or candidates[at].at_most < each.at_least }
}

spec fn has_the_second(contest: Contest, entered: [Candidate], best_at: Int) -> Bool {
  second = contest.second else return entered.size == 1
  contest.best.at_least <= second.at_least
    and (any at, each in entered { at != best_at and identical(each, second) })
    and every at, each in entered { at == best_at or second.at_least <= each.at_least }
}
