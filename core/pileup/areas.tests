import math { pi }
import random
import ../../demo/collisions { particle, spray }
import ../../test/helpers/generators { scattered }
import ../../test/plain/plain_pileup { plain_owners }
import ../careful/careful

// For each probe, the first particle of the jet that gathers it.
fn owners(particles: [Momentum], limit: F64, radius: Radius) -> List<Int?> {
  found = careful.history(particles, :anti_kt, radius).outcome()
  numbers = found.jet_numbers(particles.size)
  gatherers(particles, found.merges, radius, Band(limit))
    .map(gatherer => gatherer.map(at => Int(found.finishes[numbers[at]])))
}

test "a harder jet takes the probes that both could reach" {
  found = owners([particle(100.0, 0.0, 0.0), particle(10.0, 0.0, 0.6)], 1.0, 0.4)
  expect (found.count(owner => owner == 0), found.count(owner => owner == 1)) == (196, 164)
}

test "a jet keeps a probe that it gathered before it moved away" {
  particles = [particle(10.0, 0.0, 0.0), particle(9.0, 0.0, 0.39)]
  axis = Direction(Momentum.total(particles))
  found = owners(particles, 1.0, 0.4)
  expect List
    .filled_by(found.size, at => at)
    .any(at => found[at] == 0 and axis.separation(Band(1.0).direction_of(at)) > 0.5)
}

test "the widest radius gathers every probe, and the narrowest none" {
  east = Momentum { px: 5, py: 0, pz: 0, energy: 5 }
  particles = [east, Momentum { ..east, px: -5 }]
  expect owners(particles, 10.0, F64.max_value()).all(owner => owner == 0)
  expect owners(particles, 10.0, F64.smallest_normal()).all(owner => owner is none)
}

test "probes go to the plain version's jets" (seed: u32) {
  set_time_limit(120s)
  var rng = random.new(seed)
  (limit, radius) = (0.5 + 0.25 * rng.float(), 0.05 + 4.0 * rng.float().powi(2))
  particles = if rng.chance(0.5) {
    scattered(edit rng, rng.below(25), limit, 30.0)
  } else {
    spray(edit rng, rng.below(25), particle(1e4, 0.0, pi), width: 0.3)
  }

  expect owners(particles, limit, radius) == plain_owners(particles, limit, radius)
}
