// Inputs that the tests of the belts and the shortlist share.

import random { Rng }
import ./distance { Point, Points }
import ./position { Position, azimuth_shift }
import ./rows { lanes }

// Its rapidity is within `spread` grains of 0.
pub fn random_point(edit rng: Rng, spread: Int) -> Point {
  position = Position {
    rapidity: i32(rng.between(-spread, spread)),
    azimuth: i32.wrap(rng.below(1 << 28) << azimuth_shift),
  }

  Point { position, weight: F32(1 << rng.below(8)) }
}

pub fn random_points(edit rng: Rng, count: Size, spread: Int) -> List<Points> {
  var points = List.filled(count.ceil_div(lanes), Points {})
  for at in 0..count {
    points[at / lanes].store(at % lanes, random_point(edit rng, spread))
  }

  points
}
