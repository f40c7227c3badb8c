// Directions, as points on a cylinder: rapidity runs along the beam, and azimuth wraps around it.

import math { pi, tau }
import ./momentum { Momentum }

pub data Direction { rapidity: F64, azimuth: F64 }

pub fn Direction.new(momentum: Momentum) -> Direction {
  Direction { rapidity: momentum.rapidity(), azimuth: momentum.azimuth() }
}

// The distance on the cylinder, which physicists call ΔR.
pub fn Direction.separation(self, other: Direction) -> F64 {
  spec apart = @rapidity - other.rapidity
  spec turn = shortest_way(@azimuth - other.azimuth)

  claim if @is_in_range() and other.is_in_range() {
    (result * result - (apart * apart + turn * turn)).abs()
      <= 1e-14 * (apart * apart + turn) + 1e-28
  }

  along = @rapidity - other.rapidity
  around = angle_between(@azimuth, other.azimuth)
  (along * along + around * around).sqrt()
}

inline fn angle_between(a: F64, b: F64) -> F64 {
  claim if a.abs() <= pi and b.abs() <= pi {
    -1e-14 <= result <= 3.15 and (result - shortest_way(a - b)).abs() <= 3e-15
  }

  one_way = (a - b).abs()
  if one_way > pi { tau - one_way } else { one_way }
}

// The least size of an angle, give or take a full turn.
spec fn shortest_way(angle: F64) -> F64 {
  min(angle.abs(), min((angle - tau).abs(), (angle + tau).abs()))
}

spec fn Direction.is_in_range(self) -> Bool { @rapidity.abs() <= 23.0 and @azimuth.abs() <= pi }

// Both searches also keep an azimuth in an i32, which wraps just where it wraps around the beam.
pub const full_turn = 1 << 32

// The turn from one azimuth to another, by the shorter way around the beam.
pub inline fn shortest_turn(from: i32, to: i32) -> i32 {
  claim (Int(from) + result - to) % full_turn == 0
  claim Int(result).abs() == min((Int(to) - from).abs(), full_turn - (Int(to) - from).abs())

  to -% from
}
