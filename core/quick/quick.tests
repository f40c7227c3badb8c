import math { pi }
import random { Rng }
import ../../demo/collisions { busy_collision, collision, particle, spray }
import ../../test/helpers/generators { lattice, of_any_size }
import ../careful/careful

// Expects each search to take the careful version's very steps, or to give up. Returns how many of
// the two gave up.
fn given_up(particles: [Momentum], measure: Measure, radius: Radius) -> Int {
  history = careful.history(particles, measure, radius)
  outcomes = [
    all_pairs.outcome_of(particles, measure, radius),
    by_belts.outcome_of(particles, measure, radius),
  ]

  for attempt in outcomes {
    if attempt is some(found) {
      expect history.near_ties.is_empty()
      expect found == history.outcome()
    }
  }

  outcomes.count(attempt => attempt is none)
}

expect outcome_of([], :anti_kt, 0.4) == Outcome {}
expect outcome_of([particle(1.0, 0.0, 0.0)], :anti_kt, 3.01) is none

test "an event with one rapidity isn't searched by belts" {
  var rng = random.new(1), particles = List<Momentum>()
  for _ in 0..50 {
    particles.push(particle(1.0 + rng.float(), 1.0, 2.0 * pi * rng.float()))
  }

  expect by_belts.outcome_of(particles, :anti_kt, 0.4) is none
  expect given_up(particles, :anti_kt, 0.4) == 1
}

test "collisions take the careful version's steps" (seed: u32, measure: Measure) {
  var rng = random.new(seed)
  particles = collision(edit rng, rng.between(1, 200))
  expect given_up(particles, measure, 0.01 + 2.99 * rng.float().powi(2)) == 0
}

test "a large collision takes the careful version's steps" {
  set_time_limit(120s)
  var rng = random.new(5)
  expect given_up(busy_collision(edit rng, 3000), each(Measure.all), each(0.4, 1.0)) == 0
}

test "calls that are too close for F32 are settled, and ties are given up" {
  var rng = random.new(1)
  (measure, count) = (each(Measure.all), each(9, 30))
  expect given_up(lattice(edit rng, count, 1e-6), measure, 0.4) == 0
  expect given_up(lattice(edit rng, count, 0.0), measure, 0.4) == 2
}

test "no close call on a lattice goes the wrong way" (seed: u32, measure: Measure) {
  var rng = random.new(seed)
  particles = lattice(edit rng, 1 + rng.below(1 << rng.between(2, 7)), 0.1.powi(rng.between(3, 13)))
  _ = given_up(particles, measure, 0.1 * F64(rng.between(2, 5)))
}

test "a tie between steps that are far apart isn't missed" (seed: u32, measure: Measure) {
  var rng = random.new(seed)
  pair = spray(edit rng, 2, particle(1e3, 6.0, 0.0), width: 0.01)
  mirrored = pair.map(p => Momentum { ..p, pz: -p.pz })
  particles = (collision(edit rng, rng.below(100)) + pair + mirrored).filter(p => p.has_rapidity())
  expect given_up(particles, measure, 0.4) == 2
}

test "sprays of every width take the careful version's steps" (seed: u32, measure: Measure) {
  var rng = random.new(seed)
  width = 1e-8.pow(rng.float())
  particles = spray(edit rng, 1 + rng.below(1 << rng.between(2, 7)), particle(1e9, 0.5, pi), width)
  _ = given_up(particles, measure, if rng.chance(0.5) { 0.4 } else { width })
}

test "momenta of every size take the careful version's steps" (seed: u32, measure: Measure) {
  var rng = random.new(seed), particles = List<Momentum>()
  for _ in 0..1 + rng.below(1 << rng.between(2, 7)) { particles.push(of_any_size(edit rng, 55)) }

  _ = given_up(particles, measure, 0.01 + 2.99 * rng.float())
}

test "an event on either side of the limit for all pairs gets its own measure and radius" {
  var rng = random.new(1)
  (measure, radius) = (each(Measure.all), each(0.2, 1.0))
  particles = collision(edit rng, all_pairs_limit(measure) + each(0, 1))
  expect outcome_of(particles, measure, radius)
    == careful.history(particles, measure, radius).outcome()
}

test "a tie at the edge of a jet isn't missed after a long run of merges" (seed: u32) {
  var rng = random.new(seed)
  core = [particle(1e9, 0.0, pi)] + spray(edit rng, 8, particle(1e8, 0.0, pi))
  (axis, heading) = (Momentum.total(core), 2.0 * pi * rng.float())
  edge = particle(1e8, axis.rapidity() + 0.4 * heading.cos(), axis.azimuth() + 0.4 * heading.sin())
  expect given_up(core + [edge], :anti_kt, 0.4) == 2
}
