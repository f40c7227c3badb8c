import random
import ../../test/helpers/generators { of_any_size }
import ../direction { Direction }

fn expect_close(momentum: Momentum) {
  for position in [Position(momentum), Position.by_series(momentum)] {
    expect_at(position, Direction(momentum))
  }
}

fn expect_at(position: Position, exact: Direction) {
  expect position.azimuth % (1 << azimuth_shift) == 0
  azimuth = F64(position.azimuth >> azimuth_shift) * grain
  expect (F64(position.rapidity) * grain).is_near(exact.rapidity, 0.9 * grain)
  expect exact.separation(Direction { ..exact, azimuth }) <= 0.9 * grain
}

test "every piece of both tables is close to the true direction" {
  count = 40_009
  for at in 0..=count {
    expect_close(Momentum { px: count - at, py: at, pz: at, energy: 2 * count + at })
  }
}

test "a position is close to the true direction, for momenta of every size" (seed: u32) {
  var rng = random.new(seed)
  for _ in 0..20 { expect_close(of_any_size(edit rng, 62)) }
}

test "a position is close to the true direction, on the axes and at the beam's edge" {
  most = Int.max_value()
  (px, py) = (each(-most, -1, 0, 1, most), each(-most, -1, 0, 1, most))
  if px != 0 or py != 0 {
    expect_close(Momentum { px, py, pz: each(1 - most, 0, most - 1), energy: most })
  }
}
