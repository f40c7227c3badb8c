import math { pi }
import random
import ../../demo/collisions { collision, particle, spray }
import ../../test/helpers/generators { of_any_size }
import ../../test/helpers/replay { expect_plain_steps, expect_ties_reported }

test "small collisions take the plain version's steps" (seed: u32, measure: Measure) {
  var rng = random.new(seed)
  particles = collision(edit rng, rng.below(40))
  expect_plain_steps(particles, measure, 0.01 + 5.0 * rng.float().powi(2))
}

test "a spray across ±π, in many tiles, takes the plain version's steps" (
  seed: u32,
  measure: Measure,
) {
  var rng = random.new(seed)
  particles = spray(edit rng, rng.between(65, 100), particle(100.0, 2.0, pi), width: 0.7)
  expect_plain_steps(particles.filter(p => p.has_rapidity()), measure, 0.1 + rng.float())
}

test "particles that are closer than a tick take the plain version's steps" (
  seed: u32,
  measure: Measure,
) {
  var rng = random.new(seed)
  expect_plain_steps(spray(edit rng, 20, particle(1e9, 0.5, pi), width: 1e-8), measure, 0.4)
}

test "a merge may cancel all transverse momentum" {
  east = Momentum { px: 900, py: 0, pz: 0, energy: 900 }
  forward = Momentum { px: 0, py: 3, pz: 400, energy: 401 }
  expect_plain_steps([east, Momentum { ..east, px: -900 }, forward], :anti_kt, 5.0)
}

test "on a lattice across ±π, every tie is reported and every report is a tie" (
  seed: u32,
  measure: Measure,
) {
  var rng = random.new(seed), particles = List<Momentum>()
  side = rng.between(2, 12)
  for _ in 0..if rng.chance(0.1) { 70 } else { rng.below(16) } {
    pt = 1e9 * F64(rng.between(1, 3))
    particles.push(particle(pt, 0.2 * F64(rng.below(side)), 2.8 + 0.2 * F64(rng.below(side))))
  }

  radius = 0.1 * F64(rng.between(2, 5))
  expect_plain_steps(particles, measure, radius)
  expect_ties_reported(particles, measure, radius)
}

test "a particle at the edge of a jet is a near tie, and one that's clear of it isn't" {
  offset = each(-1e-11, -1e-12, 0.0, 1e-12, 1e-11)
  taken = history([particle(5e9, 0.0, 3.0), particle(1e9, 0.0, 3.4 + offset)], :anti_kt, 0.4)
  expect taken.near_ties.size == Int(offset.abs() < 2e-12)
  if offset != 0.0 {
    expect taken.steps[0] == if offset < 0.0 { :merge(0, 1) } else { :finish(0) }
  }
}

test "two jets with the same transverse momentum aren't a near tie" {
  east = Momentum { px: 900, py: 0, pz: 0, energy: 900 }
  expect history([east, Momentum { ..east, px: -900 }], :anti_kt, 0.4).near_ties.is_empty()
}

test "two jets with the same transverse momentum don't hide a near tie" {
  // The last two merge into a cluster at the edge of the first, which has already made its plan.
  east = particle(1e9, 0.0, 0.0)
  particles = [
    east,
    Momentum { ..east, px: -east.px },
    particle(2e9, 0.05, 0.4),
    particle(2e9, -0.05, 0.4 + 1e-12),
  ]
  expect history(particles, :kt, 0.4).near_ties
    == [NearTie { chosen: :finish(0), rival: :merge(0, 2) }]
}

test "momenta of every size, up to the beam's edge, take the plain version's steps" (
  seed: u32,
  measure: Measure,
) {
  var rng = random.new(seed), particles = List<Momentum>()
  for _ in 0..if rng.chance(0.1) { 70 } else { rng.below(16) } {
    particles.push(of_any_size(edit rng, 55))
  }

  radius = 100.0 * 1e-4.pow(rng.float())
  expect_plain_steps(particles, measure, radius)
  expect_ties_reported(particles, measure, radius)
}
