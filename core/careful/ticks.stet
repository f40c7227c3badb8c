// A direction in fixed point, for the grid's vector code. A full turn is 2^32 ticks, so an azimuth
// wraps around the beam just where an i32 wraps.

import math { tau }
import ../direction { Direction, full_turn, shortest_turn }

pub data Ticks { rapidity: i32, azimuth: i32 }

pub const azimuth_tick = tau / F64(full_turn)

// Two rapidities differ by less than 64, so at this scale their difference fits in an i32.
pub const rapidity_tick = 1.0 / F64(1 << 25)

pub fn Ticks.of(direction: Direction) -> Ticks {
  rapidity =
    (direction.rapidity / rapidity_tick).floor().to_int() else panic("a rapidity is finite")
  azimuth = (direction.azimuth / azimuth_tick).floor().to_int() else panic("an azimuth is finite")
  Ticks { rapidity: i32(rapidity), azimuth: i32.wrap(azimuth) }
}

// A separation that's never above the true one, and is within a few millionths of it.
pub inline fn Ticks.separation_at_least(self, other: Ticks) -> F32 {
  along = F32(other.rapidity -% @rapidity) * F32(rapidity_tick * float_margin)
  around = F32(shortest_turn(@azimuth, other.azimuth)) * F32(azimuth_tick * float_margin)
  (along * along + around * around).sqrt() - F32(tick_margin)
}

// This covers 16 roundings to F32, which leaves some for a caller that multiplies by a weight.
const float_margin = 1.0 - 1e-6

// The difference of two coordinates is off by less than one of their ticks.
const tick_margin = rapidity_tick + azimuth_tick
