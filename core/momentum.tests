import math { pi }

expect Momentum { px: 3, py: -4, pz: 9, energy: 20 }.pt() == 5.0
expect Momentum { px: -7, py: 0, pz: 0, energy: 7 }.azimuth() == pi
expect Momentum { px: 0, py: -7, pz: 0, energy: 7 }.azimuth() == -pi / 2.0
expect Momentum { px: 0, py: 0, pz: 0, energy: 7 }.azimuth() == 0.0
expect Momentum { px: 4, py: 0, pz: -3, energy: 5 }.rapidity().is_near(-(2.0.ln()), 1e-15)

test "a sum keeps the units that a float would lose" {
  large = Momentum { px: 1 << 60, py: -(1 << 60), pz: 0, energy: 1 << 61 }
  small = Momentum { px: 1, py: 2, pz: 3, energy: 5 }
  expect Momentum.total([large, small])
    == Momentum { px: (1 << 60) + 1, py: 2 - (1 << 60), pz: 3, energy: (1 << 61) + 5 }
}

test "the momentum that's closest to the beam has a finite rapidity" {
  sign = each(-1, 1)
  edge = Momentum { px: 1, py: 0, pz: sign * (Int.max_value() - 1), energy: Int.max_value() }
  expect edge.rapidity().is_near(F64(sign) * 32.0 * 2.0.ln(), 1e-14)
}
