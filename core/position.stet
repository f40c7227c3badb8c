// A direction in fixed point, which is read from tables in a fraction of the time of `ln` and
// `atan2`.

import hint
import math { tau }
import ./momentum { Momentum }

// The unit of both coordinates. At this size, the difference of any two rapidities fits in an i32.
pub const grain = tau / F64(1 << 28)

// An azimuth is shifted left by this much, so that it wraps around the beam where an i32 wraps.
pub const azimuth_shift = 4

// Each coordinate is within 0.9 grains of the true one.
pub data Position { rapidity: i32, azimuth: i32 }

// The momentum must have a rapidity, and some transverse momentum.
pub inline fn Position.new(momentum: Momentum) -> Position {
  Position { rapidity: rapidity_of(momentum), azimuth: azimuth_of(momentum) }
}

inline fn rapidity_of(momentum: Momentum) -> i32 {
  ratio = if momentum.energy < 1 << 62 {
    F64(momentum.energy + momentum.pz) / F64(momentum.energy - momentum.pz)
  } else {
    // Both are positive, so they fit in a u64 even if they don't fit in an Int.
    hint.cold_path()
    F64(u64.wrap(momentum.energy +% momentum.pz)) / F64(u64.wrap(momentum.energy -% momentum.pz))
  }

  bits = ratio.bits()
  octaves = i8.wrap(Int(bits >> 52) - 1023)
  within = octave_pieces[Int((bits >> 45) & 127)].at(Int((bits >> 21) & last_offset))
  i32((Int(octaves) * octave + within) >> 32)
}

inline fn azimuth_of(momentum: Momentum) -> i32 {
  (x, y) = (F64(momentum.px).abs(), F64(momentum.py).abs())

  // Adding 2 leaves y's share in the low bits, in fixed point.
  bits = (y / (x + y) + 2.0).bits()
  angle = quadrant_pieces[Int((bits >> 43) & 511)].at(Int((bits >> 19) & last_offset))
  in_quadrant = i32.wrap(angle >> 32) <<% azimuth_shift

  // A branch on either sign would be unpredictable.
  flip = i32((momentum.px ^ momentum.py) >> 63)
  half_turn = i32(momentum.px >> 63) & i32.min_value()
  (in_quadrant ^ flip) +% (half_turn -% flip)
}

// A parabola that follows a short stretch of a curve. Its values are in grains, with 32 bits after
// the point, and half a grain is added so that dropping those bits rounds to the nearest.
type Piece { start: Start, slope: i32, bend: i32 }

type Start = Int where 0 <= it < 1 << 59

const last_offset = (1 << 24) - 1

inline fn Piece.at(self, offset: Int) -> Int {
  require 0 <= offset <= last_offset

  @start + (@slope + ((@bend * offset) >> 24)) * offset
}

// `curve` takes a position from 0 to 1 along the piece.
fn Piece.through(curve: fn(F64) -> F64) -> Piece {
  (start, middle, end) = (curve(0.0), curve(0.5), curve(1.0))
  Piece {
    start: in_grains(start, 32) + (1 << 31),
    slope: i32(in_grains(4.0 * middle - 3.0 * start - end, 8)),
    bend: i32(in_grains(2.0 * (start + end) - 4.0 * middle, 8)),
  }
}

fn in_grains(value: F64, fraction_bits: Int) -> Int {
  (value / grain).ldexp(fraction_bits).round().to_int() else panic("a table's values are small")
}

// What doubling (E + pz) / (E - pz) adds to a rapidity.
const octave = in_grains(0.5 * 2.0.ln(), 32)

// The rapidity as that ratio goes from 1 to 2.
const octave_pieces: List<Piece> =
  List.filled_by(128, at => Piece.through(part => 0.5 * ((F64(at) + part) / 128.0).log1p()))

// The azimuth as y / (x + y) goes from 0 to 1. The last piece is only for 1 itself.
const quadrant_pieces: List<Piece> =
  List.filled_by(257, at => Piece.through(part => (F64(at) + part).atan2(256.0 - F64(at) - part)))
