import math { pi }
import random

expect Momentum { px: 3, py: -4, pz: 9, energy: 20 }.pt() == 5.0
expect Momentum { px: -7, py: 0, pz: 0, energy: 7 }.azimuth() == pi
expect Momentum { px: 0, py: -7, pz: 0, energy: 7 }.azimuth() == -pi / 2.0
expect Momentum { px: 0, py: 0, pz: 0, energy: 7 }.azimuth() == 0.0
expect Momentum { px: 4, py: 0, pz: -3, energy: 5 }.rapidity().is_near(-(2.0.ln()), 1e-15)

test "a sum keeps the units that a float would lose" {
  large = Momentum { px: 1 << 60, py: -(1 << 60), pz: 0, energy: 1 << 61 }
  small = Momentum { px: 1, py: 2, pz: 3, energy: 5 }
  expect Momentum.total([large, small])
    == Momentum { px: (1 << 60) + 1, py: 2 - (1 << 60), pz: 3, energy: (1 << 61) + 5 }
}

test "the momentum that's closest to the beam has a finite rapidity" {
  sign = each(-1, 1)
  edge = Momentum { px: 1, py: 0, pz: sign * (Int.max_value() - 1), energy: Int.max_value() }
  expect edge.rapidity().is_near(F64(sign) * 32.0 * 2.0.ln(), 1e-14)
}

fn transverse(px: Int, py: Int) -> Momentum { Momentum { px, py, pz: 0, energy: 1 } }

test "a transverse momentum that's a whole number is exact" (seed: u32) {
  var rng = random.new(seed)
  for bits in 1..=26 {
    (m, n) = (rng.below(1 << bits), rng.below(1 << bits))
    expect transverse(m * m - n * n, 2 * m * n).pt() == F64(m * m + n * n)
  }
}

test "a momentum that's at least as hard never has the lesser pt" (seed: u32) {
  var rng = random.new(seed)
  for bits in 1..=61 {
    // The second one's square is greater by 2, at any size.
    part = rng.below(1 << bits)
    expect transverse(part, part).pt() <= transverse(part + 1, part - 1).pt()
  }
}

expect transverse(Int.min_value(), Int.min_value()).pt() == 2.0.powi(127).sqrt()
