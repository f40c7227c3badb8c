import math { pi }
import random

test "ticks on either side of ±π are close" {
  above = Direction { rapidity: 1.0, azimuth: pi - 0.01 }
  below = Direction { rapidity: 1.04, azimuth: 0.02 - pi }
  (from, to) = each((above, below), (below, above))
  expect Ticks.of(from).separation_at_least(Ticks.of(to)).is_near(0.05, 1e-6)
}

test "π and -π have the same ticks" {
  above = Direction { rapidity: 0.0, azimuth: pi }
  below = Direction { rapidity: 0.0, azimuth: -pi }
  expect Ticks.of(above) == Ticks.of(below)
}

fn expect_tight_bound(from: Direction, to: Direction) {
  exact = from.separation(to)
  bound = F64(Ticks.of(from).separation_at_least(Ticks.of(to)))
  expect exact * (1.0 - 2e-6) - 1e-7 <= bound <= exact * (1.0 - 3e-7) - 1e-10
}

test "the fixed-point separation is just below the true one, at every scale" (seed: u32) {
  var rng = random.new(seed)
  for digits in 0..12 {
    scale = 0.1.powi(digits)
    from = Direction { rapidity: 42.0 * rng.float() - 21.0, azimuth: tau * rng.float() - pi }
    azimuth = (from.azimuth + pi + scale * tau * rng.float()).floor_mod(tau) - pi
    expect_tight_bound(from, Direction { rapidity: from.rapidity + scale * rng.float(), azimuth })
  }
}

test "rapidity doesn't wrap from one end of the beam to the other" {
  backward = Direction { rapidity: -22.2, azimuth: 0.0 }
  expect_tight_bound(backward, Direction { rapidity: 22.2, azimuth: pi })
}
