test "directions on either side of ±π are close" {
  above = Direction { rapidity: 1.0, azimuth: pi - 0.01 }
  below = Direction { rapidity: 1.04, azimuth: 0.02 - pi }
  (from, to) = each((above, below), (below, above))
  expect from.separation(to).is_near(0.05, 1e-14)
}

test "π and -π are the same azimuth" {
  above = Direction { rapidity: 0.0, azimuth: pi }
  below = Direction { rapidity: 0.0, azimuth: -pi }
  expect above.separation(below) == 0.0
}
