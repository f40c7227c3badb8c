// How the quick search measures a step, in F32.
//
// A distance is a squared separation in grains, times the lesser of two weights. It's a little too
// low, so that `ceiling` can allow for every rounding at once.

part proofs/distance

import ../direction { shortest_turn }
import ../momentum { Momentum }
import ../steps { Measure }
import ./position { Position, azimuth_shift, grain }
import ./rows { Key, Slot, lanes, least_of, no_key }

// A separation s is off by less than 3 grains, and so its square by less than 6s + 9. That's at
// most s² × 4e-6, plus this.
const slack = F32(2.26e6)

// While a search compares keys, their low bits say which of this many slots they came from.
pub const places = 128

pub type Place = Int where 0 <= it < places

// Twice that 4e-6, twice 12 roundings to F32, the bits that a key gives up for its place, and a
// rival's mark for its lane.
const ceiling_margin = F32(1.0 + 2.8e-5)

pub data Point { position: Position, weight: F32 }

pub inline fn point_of(momentum: Momentum, measure: Measure) -> Point {
  Point { position: Position(momentum), weight: weight_of(pt_squared(momentum), measure) }
}

// This puts a weight in the middle of an F32's range.
const pt_scale = F32(0.5.powi(63))

inline fn pt_squared(momentum: Momentum) -> F32 {
  (x, y) = (F32(momentum.px), F32(momentum.py))
  x.mul_add(x, y * y) * pt_scale
}

// Weights are the squares of the careful version's.
inline fn weight_of(pt_squared: F32, measure: Measure) -> F32 {
  if measure is :kt { pt_squared } else { 1.0 / pt_squared }
}

// A radius, and how far apart two clusters can be and still matter. That's a little more, since a
// pair just past the radius can still be in a near tie.
pub data Reach { radius_squared: F32, grains: i32, squared: F32 }

// The radius must be less than π.
pub inline fn Reach.new(radius: F64) -> Reach {
  reach = 1.00001 * (radius / grain) + 4.0
  Reach {
    radius_squared: squared(F32(radius / grain)),
    grains: i32(reach.to_int() else panic("a radius is finite")),
    squared: F32(reach * reach),
  }
}

// A cluster's best step, and a key that none of its other steps is below. A cluster that's its own
// partner plans to finish.
pub data Plan { key: Key, partner: Slot, others: Key }

// The partner in a plan whose key is only a lower bound.
pub const unknown = u32.max_value()

pub inline fn squared(separation: F32) -> F32 { separation.mul_add(separation, -slack) }

pub inline fn squared_separation(a: Position, b: Position) -> F32 {
  around = F32(shortest_turn(b.azimuth, a.azimuth) >> azimuth_shift)
  around.mul_add(around, squared(F32(a.rapidity -% b.rapidity)))
}

pub inline fn separation_at_most(a: Position, b: Position) -> F32 {
  ((squared_separation(a, b) + 2.0 * slack) * ceiling_margin).sqrt()
}

pub inline fn key_of(distance: F32) -> Key { max(i32.wrap(distance.bits()), 0) & -places }

pub inline fn distance_of(key: Key) -> F32 { F32.from_bits(u32.wrap(key)) }

// A step certainly comes before all those whose keys are above this.
pub inline fn ceiling(key: Key, weight: F32) -> Key {
  i32.wrap((weight.mul_add(2.0 * slack, distance_of(key)) * ceiling_margin).bits())
}

// A row of points. A vacant slot's weight is a NaN, whose key is above every distance's.
pub data Points {
  rapidities: [i32; lanes] = [0; lanes],
  azimuths: [i32; lanes] = [0; lanes],
  weights: [F32; lanes] = [F32.nan(); lanes],
}

// The particles' points in order, with vacant slots to fill the last row.
pub simd fn points_of(momenta: [Momentum], measure: Measure) -> List<Points> {
  var all = List<Points>()
  all.reserve_exact(momenta.size.ceil_div(lanes))
  whole = momenta.size.round_down(lanes)
  for at in 0..whole by lanes { all.push(Points.of(momenta[at..at + lanes], measure)) }
  if whole < momenta.size {
    var rest = [momenta[whole]; lanes]
    rest[..momenta.size - whole].copy_from(momenta[whole..])
    var last = Points.of(rest, measure)
    last.truncate(momenta.size - whole)
    all.push(last)
  }

  all
}

inline fn Points.of(momenta: [Momentum], measure: Measure) -> Points {
  require momenta.size == lanes

  var rapidities = [i32(0); lanes], azimuths = [i32(0); lanes], weights = [F32(0); lanes]
  for k in 0..lanes {
    position = Position.by_series(momenta[k])
    (rapidities[k], azimuths[k]) = (position.rapidity, position.azimuth)
  }

  for k in 0..lanes { weights[k] = pt_squared(momenta[k]) }
  if measure is :anti_kt {
    for k in 0..lanes { weights[k] = weight_of(weights[k], :anti_kt) }
  }

  Points { rapidities, azimuths, weights }
}

// Vacates all but the first few slots.
pub inline fn Points.truncate(edit self, count: Int) {
  for k in 0..lanes {
    @weights[k] = if i32(k) < i32(count) { @weights[k] } else { F32.nan() }
  }
}

pub inline fn Points.point(self, lane: Int) -> Point {
  require 0 <= lane < lanes

  position = Position { rapidity: @rapidities[lane], azimuth: @azimuths[lane] }
  Point { position, weight: @weights[lane] }
}

pub inline fn Points.store(edit self, lane: Int, point: Point) {
  require 0 <= lane < lanes

  @rapidities[lane] = point.position.rapidity
  @azimuths[lane] = point.position.azimuth
  @weights[lane] = point.weight
}

// A distance is infinite where a point is out of reach.
pub inline fn Points.distances(self, from: Point, reach_squared: F32) -> [F32; lanes] {
  var distances = [F32(0); lanes]
  for k in 0..lanes {
    to = @point(k)
    separation = squared_separation(to.position, from.position)
    distance = separation * lesser(from.weight, to.weight)
    distances[k] = if separation <= reach_squared { distance } else { F32.infinity() }
  }

  distances
}

// The two least keys that each lane has seen, marked with their places.
pub type Leaders { least: [Key; lanes] = [no_key; lanes], second: [Key; lanes] = [no_key; lanes] }

pub inline fn Leaders.new() -> Leaders { Leaders {} }

pub inline fn Leaders.add(edit self, row: Int, distances: [F32; lanes]) {
  first = i32.wrap(row *% lanes)
  for k in 0..lanes {
    key = (i32.wrap(distances[k].bits()) & -places) | (first +% i32(k))
    @second[k] = min(@second[k], max(@least[k], key))
    @least[k] = min(@least[k], key)
  }
}

// The least key with its place, and the next key.
pub inline fn Leaders.best(self) -> (Key, Place, Key) {
  best = least_of(@least)
  var others = [no_key; lanes]
  for k in 0..lanes {
    others[k] = if @least[k] == best { @second[k] } else { @least[k] }
  }

  (max(best, 0) & -places, best & (places - 1), max(least_of(others), 0) & -places)
}

// The better of two plans that cover different steps.
pub inline fn Plan.or_else(self, other: Plan) -> Plan {
  Plan {
    key: min(@key, other.key),
    partner: other.partner ^ ((@partner ^ other.partner) & u32.wrap(-Int(@key < other.key))),
    others: min(min(@others, other.others), max(@key, other.key)),
  }
}

// This is one instruction, and returns b if either is a NaN.
pub inline fn lesser(a: F32, b: F32) -> F32 {
  if a < b { a } else { b }
}
