// A direction in fixed point, which is read from tables in a fraction of the time of `ln` and
// `atan2`.

import math { tau }
import ../momentum { Momentum }

// The unit of both coordinates. At this size, the difference of any two rapidities fits in an i32.
pub const grain = tau / F64(1 << 28)

// An azimuth is shifted left by this much, so that it wraps around the beam where an i32 wraps.
pub const azimuth_shift = 4

// Each coordinate is within 0.9 grains of the true one.
pub data Position { rapidity: i32, azimuth: i32 }

// The momentum must have a rapidity, and some transverse momentum.
pub inline fn Position.new(momentum: Momentum) -> Position {
  // Both divisions come first, so that the processor overlaps them.
  (x, y) = (F64(momentum.px).abs(), F64(momentum.py).abs())
  share = y / (x + y)
  ratio = ratio_of(momentum)
  azimuth = azimuth_of(momentum, share)
  Position { rapidity: rapidity_of(ratio), azimuth }
}

// The same, within its rounding, by arithmetic alone. That suits a loop that's vectorized.
pub inline fn Position.by_series(momentum: Momentum) -> Position {
  along = max(momentum.pz, 0 -% momentum.pz)
  (forward, backward) = (F64(momentum.energy) + F64(along), F64(momentum.energy -% along))

  // Subtracting the bits estimates a logarithm, and this leaves the two within a factor of 1.51.
  octaves = (forward.bits() -% backward.bits() +% (1 << 51)) >> 52
  scaled = F64.from_bits(backward.bits() +% (octaves <<% 52))
  rest = odd_series((forward - scaled) / (forward + scaled), atanh_terms)
  rapidity = F64(Int(octaves)).mul_add(half_ln_2, rest).copysign(F64(momentum.pz))

  (x, y) = (F64(momentum.px), F64(momentum.py))
  from_y_axis = tau / 8.0 + odd_series((x.abs() - y.abs()) / (x.abs() + y.abs()), atan_terms)
  azimuth = (tau / 4.0 - from_y_axis.copysign(x)).copysign(y)
  Position { rapidity: nearest_grain(rapidity), azimuth: nearest_grain(azimuth) <<% azimuth_shift }
}

// Chebyshev fits, up to 0.21 and up to 1. Each is good to a sixteenth of a grain.
const atanh_terms = [0.999999983955, 0.333338171128, 0.199607972369, 0.154508284079]

const atan_terms = [
  0.999999974874, -0.333331468445, 0.199958545589, -0.142426147598, 0.108582186557, -0.081637560795,
  0.054263610041, -0.027795584134, 0.009221374878, -0.001436768207,
]

const half_ln_2 = 0.5 * 2.0.ln()

inline fn odd_series<n>(x: F64, terms: [F64; n]) -> F64 {
  var sum = terms[n - 1]
  for at in 1..n { sum = sum.mul_add(x * x, terms[n - 1 - at]) }
  sum * x
}

// Adding 1.5 × 2⁵² leaves the nearest integer in the low bits.
inline fn nearest_grain(value: F64) -> i32 {
  i32.wrap(value.mul_add(1.0 / grain, F64(3 << 51)).bits())
}

// (E + pz) / (E - pz)
inline fn ratio_of(momentum: Momentum) -> F64 {
  if momentum.energy < 1 << 62 {
    F64(momentum.energy + momentum.pz) / F64(momentum.energy - momentum.pz)
  } else {
    // Both are positive, so they fit in a u64 even if they don't fit in an Int.
    F64(u64.wrap(momentum.energy +% momentum.pz)) / F64(u64.wrap(momentum.energy -% momentum.pz))
  }
}

inline fn rapidity_of(ratio: F64) -> i32 {
  bits = ratio.bits()
  octaves = i8.wrap(Int(bits >> 52) - 1023)
  within = octave_pieces[Int((bits >> 45) & 127)].at(Int((bits >> 21) & last_offset))
  i32((Int(octaves) * octave + within) >> 32)
}

// `share` is |py| / (|px| + |py|).
inline fn azimuth_of(momentum: Momentum, share: F64) -> i32 {
  bits = (share + 2.0).bits()  // This leaves it in the low bits, in fixed point.
  angle = quadrant_pieces[Int((bits >> 43) & 511)].at(Int((bits >> 19) & last_offset))
  in_quadrant = i32.wrap(angle >> 32) <<% azimuth_shift

  // A branch on either sign would be unpredictable.
  flip = i32((momentum.px ^ momentum.py) >> 63)
  half_turn = i32(momentum.px >> 63) & i32.min_value()
  (in_quadrant ^ flip) +% (half_turn -% flip)
}

// A parabola that follows a short stretch of a curve. Its values are in grains, with 32 bits after
// the point, and half a grain is added so that dropping those bits rounds to the nearest.
type Piece { start: Start, slope: i32, bend: i32 }

type Start = Int where 0 <= it < 1 << 59

const last_offset = (1 << 24) - 1

inline fn Piece.at(self, offset: Int) -> Int {
  require 0 <= offset <= last_offset

  @start + @slope * offset + @bend * ((offset * offset) >> 24)
}

// `curve` takes a position from 0 to 1 along the piece.
fn Piece.through(curve: fn(F64) -> F64) -> Piece {
  (start, middle, end) = (curve(0.0), curve(0.5), curve(1.0))
  Piece {
    start: in_grains(start, 32) + (1 << 31),
    slope: i32(in_grains(4.0 * middle - 3.0 * start - end, 8)),
    bend: i32(in_grains(2.0 * (start + end) - 4.0 * middle, 8)),
  }
}

fn in_grains(value: F64, fraction_bits: Int) -> Int {
  (value / grain).ldexp(fraction_bits).round().to_int() else panic("a table's values are small")
}

// What doubling (E + pz) / (E - pz) adds to a rapidity.
const octave = in_grains(half_ln_2, 32)

// The rapidity as that ratio goes from 1 to 2.
const octave_pieces: List<Piece> =
  List.filled_by(128, at => Piece.through(part => 0.5 * ((F64(at) + part) / 128.0).log1p()))

// The azimuth as y / (x + y) goes from 0 to 1. The last piece is only for 1 itself.
const quadrant_pieces: List<Piece> =
  List.filled_by(257, at => Piece.through(part => (F64(at) + part).atan2(256.0 - F64(at) - part)))
