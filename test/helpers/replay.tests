// Checks the careful search a step at a time, so that the plain version can follow it past a tie.

import ../../core/careful/careful { History, history }
import ../../core/momentum { Momentum }
import ../../core/steps { Measure, Radius, Step }
import ../plain/plain { Group, Plain }

pub fn plain_power(measure: Measure) -> Int {
  if measure is :kt { plain.kt } else { plain.anti_kt }
}

// Finds a step's clusters among the plain version's active groups, in its order.
fn positions(model: Plain, step: Step) -> (Int, Int) {
  match step {
    :merge(a, b) => {
      (i, j) = (position(model, a), position(model, b))
      (min(i, j), max(i, j))
    }
    :finish(a) => (position(model, a), position(model, a))
  }
}

fn position(model: Plain, name: Int) -> Int {
  model.active.find_where(group => group.members[0] == name) else panic("{name} isn't active")
}

// The range of a plain distance, if its separation were off by `error`.
fn bounds(model: Plain, pair: (Int, Int), error: F64) -> (F64, F64) {
  (i, j) = pair
  distance = model.distance(i, j).sqrt() * model.radius
  slack = error * min(model.active[i].scale, model.active[j].scale).sqrt()
  (distance - slack, distance + slack)
}

fn are_tied(model: Plain, a: (Int, Int), b: (Int, Int), error: F64) -> Bool {
  first = bounds(model, a, error)
  second = bounds(model, b, error)
  first.0 <= second.1 and second.0 <= first.1
}

// Takes each step in the plain version too, and expects it to be the one that it would choose,
// unless a near tie is reported.
pub fn expect_plain_steps(particles: [Momentum], measure: Measure, radius: Radius) {
  _ = replayed(Plain(particles, plain_power(measure), radius), history(particles, measure, radius))
}

// The same for steps that were already taken. Returns the jets that the plain version ends with.
pub fn replayed(take model: Plain, taken: History) -> List<Group> {
  var is_report_due = false
  for step in taken.steps {
    pair = positions(model, step)
    closest = model.closest()
    expect are_tied(model, pair, closest, 1.1e-12)
    if taken.near_ties.first_where(tie => tie.chosen == step) is some(tie) {
      expect tie.rival != step and are_tied(model, pair, positions(model, tie.rival), 1.1e-12)
      is_report_due = false
    } else if step is :finish(_) {
      // Jets that tie with each other share one report of a merge that ties with them all.
      if closest.0 != closest.1 { is_report_due = true }
    } else {
      expect pair == closest and not is_report_due
    }

    model.apply(pair.0, pair.1)
  }

  expect model.active.is_empty() and not is_report_due
  model.finished
}

// Expects a report of each merge that ties with any step, and each finish that ties with a merge of
// the same cluster.
pub fn expect_ties_reported(particles: [Momentum], measure: Measure, radius: Radius) {
  var model = Plain(particles, plain_power(measure), radius)
  taken = history(particles, measure, radius)
  for step in taken.steps {
    pair = positions(model, step)
    is_reported = taken.near_ties.any(tie => tie.chosen == step)
    for j in 0..model.active.size {
      for i in 0..=j {
        matters = (i, j) != pair and (step is :merge(_, _) or i == pair.0 or j == pair.0)
        expect is_reported or not (matters and are_tied(model, pair, (i, j), 0.9e-12))
      }
    }

    model.apply(pair.0, pair.1)
  }
}
