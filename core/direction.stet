// Directions, as points on a cylinder: rapidity runs along the beam, and azimuth wraps around it.

import math { pi, tau }
import ./momentum { Momentum }

pub data Direction { rapidity: F64, azimuth: F64 }

pub fn Direction.new(momentum: Momentum) -> Direction {
  Direction { rapidity: momentum.rapidity(), azimuth: momentum.azimuth() }
}

// The distance on the cylinder, which physicists call ΔR.
pub fn Direction.separation(self, other: Direction) -> F64 {
  spec apart = @rapidity - other.rapidity
  spec turn = shortest_way(@azimuth - other.azimuth)

  claim if @is_in_range() and other.is_in_range() {
    (result * result - (apart * apart + turn * turn)).abs()
      <= 1e-14 * (apart * apart + turn) + 1e-28
  }

  along = @rapidity - other.rapidity
  around = angle_between(@azimuth, other.azimuth)
  (along * along + around * around).sqrt()
}

inline fn angle_between(a: F64, b: F64) -> F64 {
  claim if a.abs() <= pi and b.abs() <= pi {
    -1e-14 <= result <= 3.15 and (result - shortest_way(a - b)).abs() <= 3e-15
  }

  one_way = (a - b).abs()
  if one_way > pi { tau - one_way } else { one_way }
}

// The least size of an angle, give or take a full turn.
spec fn shortest_way(angle: F64) -> F64 {
  min(angle.abs(), min((angle - tau).abs(), (angle + tau).abs()))
}

spec fn Direction.is_in_range(self) -> Bool { @rapidity.abs() <= 23.0 and @azimuth.abs() <= pi }

// A direction in fixed point, for vector code. A full turn is 2^32 ticks, so an azimuth wraps
// around the beam just where an i32 wraps.
pub data Ticks { rapidity: i32, azimuth: i32 }

pub const full_turn = 1 << 32
pub const azimuth_tick = tau / F64(full_turn)

// Two rapidities differ by less than 64, so at this scale their difference fits in an i32.
pub const rapidity_tick = 1.0 / F64(1 << 25)

pub fn Direction.ticks(self) -> Ticks {
  rapidity = (@rapidity / rapidity_tick).floor().to_int() else panic("a rapidity is finite")
  azimuth = (@azimuth / azimuth_tick).floor().to_int() else panic("an azimuth is finite")
  Ticks { rapidity: i32(rapidity), azimuth: i32.wrap(azimuth) }
}

// The turn from one azimuth to another, by the shorter way around the beam.
pub inline fn shortest_turn(from: i32, to: i32) -> i32 {
  claim (Int(from) + result - to) % full_turn == 0
  claim Int(result).abs() == min((Int(to) - from).abs(), full_turn - (Int(to) - from).abs())

  to -% from
}

// A separation that's never above the true one, and is within a few millionths of it.
pub inline fn Ticks.separation_at_least(self, other: Ticks) -> F32 {
  along = F32(other.rapidity -% @rapidity) * F32(rapidity_tick * float_margin)
  around = F32(shortest_turn(@azimuth, other.azimuth)) * F32(azimuth_tick * float_margin)
  (along * along + around * around).sqrt() - F32(tick_margin)
}

// This covers 16 roundings to F32, which leaves some for a caller that multiplies by a weight.
const float_margin = 1.0 - 1e-6

// The difference of two coordinates is off by less than one of their ticks.
const tick_margin = rapidity_tick + azimuth_tick
