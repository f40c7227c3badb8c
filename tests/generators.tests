// Inputs that the tests of several modules share.

import random { Rng }
import ../core/distance { Point, Points }
import ../core/momentum { Momentum }
import ../core/position { Position, azimuth_shift }
import ../core/rows { lanes }

// A particle with a direction, whose parts each have up to this many bits.
pub fn of_any_size(edit rng: Rng, bits: Int) -> Momentum {
  (px, py, pz) = (part_of(edit rng, bits), part_of(edit rng, bits), part_of(edit rng, bits))
  Momentum { px, py, pz, energy: pz.abs() + part_of(edit rng, bits).abs() }
}

fn part_of(edit rng: Rng, bits: Int) -> Int {
  magnitude = 1 + rng.below(1 << rng.below(bits))
  if rng.chance(0.5) { magnitude } else { -magnitude }
}

// Its rapidity is within `spread` grains of 0.
pub fn random_point(edit rng: Rng, spread: Int) -> Point {
  position = Position {
    rapidity: i32(rng.between(-spread, spread)),
    azimuth: i32.wrap(rng.below(1 << 28) << azimuth_shift),
  }

  Point { position, weight: F32(1 << rng.below(8)) }
}

pub fn random_points(edit rng: Rng, count: Size, spread: Int) -> List<Points> {
  var points = List.filled(count.ceil_div(lanes), Points {})
  for at in 0..count {
    points[at / lanes].store(at % lanes, random_point(edit rng, spread))
  }

  points
}
