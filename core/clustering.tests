import math { pi }
import random
import ../demo/collisions { collision, particle, spray }
import ../tests/plain { Plain }

fn plain_power(measure: Measure) -> Int {
  if measure is :kt { plain.kt } else { plain.anti_kt }
}

// Finds a step's clusters among the plain version's active groups.
fn positions(model: Plain, step: Step) -> (Int, Int) {
  match step {
    :merge(a, b) => (position(model, a), position(model, b))
    :finish(a) => (position(model, a), position(model, a))
  }
}

fn position(model: Plain, name: Int) -> Int {
  model.active.find_where(group => group.members[0] == name) else panic("{name} isn't active")
}

// Takes each step in the plain version too, and expects it to be the one that it would choose.
fn expect_plain_steps(particles: [Momentum], measure: Measure, radius: Radius) {
  var model = Plain(particles, plain_power(measure), radius)
  for step in history(particles, measure, radius) {
    (i, j) = positions(model, step)
    expect model.closest() == (min(i, j), max(i, j))
    model.apply(i, j)
  }

  expect model.active.is_empty()
}

test "small collisions take the plain version's steps" (seed: u32, measure: Measure) {
  var rng = random.new(seed)
  particles = collision(edit rng, rng.below(40))
  expect_plain_steps(particles, measure, 0.01 + 5.0 * rng.float().powi(2))
}

test "a spray across ±π, in many tiles, takes the plain version's steps" (
  seed: u32,
  measure: Measure,
) {
  var rng = random.new(seed)
  particles = spray(edit rng, rng.between(65, 100), particle(100.0, 2.0, pi), width: 0.7)
  expect_plain_steps(particles, measure, 0.1 + rng.float())
}

test "particles that are closer than a tick take the plain version's steps" (
  seed: u32,
  measure: Measure,
) {
  var rng = random.new(seed)
  expect_plain_steps(spray(edit rng, 20, particle(1e9, 0.5, pi), width: 1e-8), measure, 0.4)
}

test "a merge may cancel all transverse momentum" {
  east = Momentum { px: 900, py: 0, pz: 0, energy: 900 }
  forward = Momentum { px: 0, py: 3, pz: 400, energy: 401 }
  expect_plain_steps([east, Momentum { ..east, px: -900 }, forward], :anti_kt, 5.0)
}
