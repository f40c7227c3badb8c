test "comparing hardness agrees with comparing pt, even where square roots round to a tie" {
  base = Momentum { px: each(3, 1 << 26, 100_000_000, 1 << 60), py: 0, pz: 0, energy: 1 }
  (a, b) = (Momentum { ..base, py: each(0..8) }, Momentum { ..base, py: each(0..8) })
  expect is_as_hard(a, b) == (a.pt() >= b.pt())
}
