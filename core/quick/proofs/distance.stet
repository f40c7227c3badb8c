// Why a key that's above a step's ceiling belongs to a step that really comes later.
//
// Two facts are left to tests: how near a position is to the true direction (position.tests), and
// how little a key loses with its low bits (distance.tests).

part of distance

// A full turn, in grains.
const turn = F64(1 << 28)

// A direction in grains, before it's rounded to a position. Its azimuth is on the same side of ±π
// as the position's, and so it can be a grain past that.
pub data Unrounded { rapidity: F64, azimuth: F64 }

spec fn shorter_way(a: F64, b: F64) -> F64 { min((a - b).abs(), turn - (a - b).abs()) }

// A position is within 0.9 grains, and the rest leaves room for a near tie's uncertainty.
spec fn is_near(position: Position, exact: Unrounded) -> Bool {
  exact.rapidity.abs() <= 1e9
    and exact.azimuth.abs() <= turn / 2.0 + 1.0
    and (F64(position.rapidity) - exact.rapidity).abs() <= 0.94
    and position.azimuth % 16 == 0
    and (F64(position.azimuth / 16) - exact.azimuth).abs() <= 0.94
}

// Whether a squared separation is a little too low, by no more than `ceiling` allows for.
spec fn is_just_below(rounded: F32, exact: F64) -> Bool {
  0.0 <= exact <= 5e18
    and F64(rounded) <= exact * (1.0 + 4e-6) - 5e4
    and F64(rounded) + 2.0 * F64(slack) >= exact * (1.0 - 4e-6) + 5e4
}

spec fn is_close_weight(rounded: F32, exact: F64) -> Bool {
  1e-20 <= exact <= 2e19 and (F64(rounded) - exact).abs() <= 5e-7 * exact
}

// Whether a key has lost no more of a distance than the bits that hold a place.
spec fn is_key_for(key: Key, distance: F32) -> Bool {
  value = distance_of(key)
  0.0 <= value <= 1.2e38 and F64(value) >= F64(distance) * (1.0 - 1.2e-7 * F64(places))
}

proof fn square_is_close(rounded: F64, exact: F64) {
  require rounded.abs() <= 3e9, exact.abs() <= 3e9, (rounded - exact).abs() <= 1.89
  claim (rounded * rounded - exact * exact).abs() <= 3.5e-6 * exact * exact + 1.08e6

  prove (rounded * rounded - exact * exact).abs() <= 3.79 * exact.abs() + 4.0

  // The bound is tightest at about this many grains.
  prove (exact.abs() - 5.4e5) * (exact.abs() - 5.4e5) >= 0.0
  prove 3.79 * exact.abs() <= 3.5e-6 * exact * exact + 1.07e6
}

proof fn sum_of_squares_is_just_below(along: i32, around: i32, x: F64, y: F64) {
  require x.abs() <= 2.1e9, y.abs() <= turn
  require (F64(along) - x).abs() <= 1.89, (F64(around).abs() - y).abs() <= 1.89
  claim is_just_below(F32(around).mul_add(F32(around), squared(F32(along))), x * x + y * y)

  square_is_close(F64(along), x)
  square_is_close(F64(around).abs(), y)
}

proof fn shorter_way_is_steady(a: F64, b: F64, from: F64, to: F64) {
  require a.abs() <= turn, b.abs() <= turn, from.abs() <= turn, to.abs() <= turn
  require (a - from).abs() <= 0.94, (b - to).abs() <= 0.94
  claim (shorter_way(a, b) - shorter_way(from, to)).abs() <= 1.882

  prove ((a - b).abs() - (from - to).abs()).abs() <= 1.881
}

proof fn turn_is_close(a: Position, b: Position, from: Unrounded, to: Unrounded) {
  spec around = shortest_turn(b.azimuth, a.azimuth) >> azimuth_shift
  spec exact = shorter_way(from.azimuth, to.azimuth)

  require is_near(a, from), is_near(b, to)

  claim exact.abs() <= turn and (F64(around).abs() - exact).abs() <= 1.89

  apart = Int(a.azimuth / 16) - b.azimuth / 16
  (own, other) = (F64(a.azimuth / 16), F64(b.azimuth / 16))
  prove around == apart or around == apart - (1 << 28) or around == apart + (1 << 28)
  prove own.abs() <= turn / 2.0 + 0.001 and other.abs() <= turn / 2.0 + 0.001
  prove (F64(apart) - (own - other)).abs() <= 0.001
  prove F64(around).abs() <= turn / 2.0 + 0.001
  prove (F64(around).abs() - shorter_way(own, other)).abs() <= 0.005
  shorter_way_is_steady(own, other, from.azimuth, to.azimuth)
  errors_add(F64(around).abs(), shorter_way(own, other), exact)
}

proof fn errors_add(a: F64, b: F64, c: F64) {
  require a.abs() <= 2e8, (a - b).abs() <= 0.005, (b - c).abs() <= 1.882
  claim c.abs() <= turn and (a - c).abs() <= 1.89
}

pub proof fn separation_is_just_below(a: Position, b: Position, from: Unrounded, to: Unrounded) {
  spec x = from.rapidity - to.rapidity
  spec y = shorter_way(from.azimuth, to.azimuth)

  require is_near(a, from), is_near(b, to)

  claim is_just_below(squared_separation(a, b), x * x + y * y)

  along = a.rapidity -% b.rapidity
  around = shortest_turn(b.azimuth, a.azimuth) >> azimuth_shift
  turn_is_close(a, b, from, to)
  sum_of_squares_is_just_below(along, around, x, y)
}

pub proof fn radius_is_just_below(radius: F64) {
  require 0.0 < radius <= 3.2
  claim is_just_below(Reach(radius).radius_squared, (radius / grain) * (radius / grain))
}

// A pair that's within a grain of the radius is never left out for being too far apart.
pub proof fn reach_covers_the_radius(radius: F64, rounded: F32, exact: F64) {
  require 0.0 < radius <= 3.2, is_just_below(rounded, exact)
  require exact <= (radius / grain + 1.0) * (radius / grain + 1.0)
  claim rounded <= Reach(radius).squared
}

proof fn square_in_f32(part: Int) {
  spec exact = F64(part) * F64(part)

  require Int.min_value() <= part <= Int.max_value()

  claim (F64(F32(part)) * F64(F32(part)) - exact).abs() <= 1.5e-7 * exact + 1e-20
  claim 0.0 <= exact <= 8.6e37
  claim part == 0 or exact >= 0.99
}

proof fn inverse_is_close(rounded: F32, exact: F64) {
  require 1e-19 <= exact <= 1.9e19, (F64(rounded) - exact).abs() <= 4e-7 * exact
  claim is_close_weight(1.0 / rounded, 1.0 / exact)
}

pub proof fn weight_is_close(momentum: Momentum, measure: Measure) {
  spec exact =
    (F64(momentum.px) * F64(momentum.px) + F64(momentum.py) * F64(momentum.py)) * F64(pt_scale)

  require momentum.px != 0 or momentum.py != 0

  claim is_close_weight(
    weight_of(pt_squared(momentum), measure),
    if measure is :kt { exact } else { 1.0 / exact },
  )

  square_in_f32(momentum.px)
  square_in_f32(momentum.py)
  prove 1e-19 <= exact <= 1.9e19
  inverse_is_close(pt_squared(momentum), exact)
}

// A step's squared separation and weight, as the quick search has them and as they really are.
pub data Measured { squared: F32, weight: F32, exact_squared: F64, exact_weight: F64 }

spec fn Measured.is_close(self) -> Bool {
  is_just_below(@squared, @exact_squared) and is_close_weight(@weight, @exact_weight)
}

spec fn Measured.exact(self) -> F64 { @exact_squared * @exact_weight }

proof fn distance_is_not_too_high(step: Measured) {
  require step.is_close()
  claim F64(step.squared * step.weight) <= step.exact() * (1.0 + 4.7e-6)

  prove -5e6 <= step.squared <= 5.1e18 and 9e-21 <= step.weight <= 2.1e19
}

proof fn ceiling_is_not_too_low(step: Measured, key: Key) {
  spec most = distance_of(ceiling(key, step.weight))

  require step.is_close(), is_key_for(key, step.squared * step.weight)

  claim most >= 1e-20 and F64(most) >= step.exact() * (1.0 + 7e-6)

  value = step.weight.mul_add(2.0 * slack, distance_of(key)) * ceiling_margin
  prove -5e6 <= step.squared <= 5.1e18 and 9e-21 <= step.weight <= 2.1e19
  prove F64(value) >= step.exact() * (1.0 + 7e-6)
  prove most == value
}

proof fn is_between(own: F64, most: F32, key: F32, distance: F32, other: F64) {
  require 0.0 <= own <= 2e38, 0.0 <= other <= 2e38, -2e38 <= distance <= 2e38
  require most >= 1e-20, F64(most) >= own * (1.0 + 7e-6), key > most
  require F64(key) <= F64(distance) * (1.0 + 2e-6), F64(distance) <= other * (1.0 + 4.7e-6)
  claim own < other
}

// A lane's mark can put the rival's key two millionths above its distance.
pub proof fn above_the_ceiling_is_later(step: Measured, key: Key, rival: Measured, rival_key: Key) {
  require step.is_close(), is_key_for(key, step.squared * step.weight)
  require rival.is_close()
  require F64(distance_of(rival_key)) <= F64(rival.squared * rival.weight) * (1.0 + 2e-6)
  require rival_key > ceiling(key, step.weight)
  claim step.exact() < rival.exact()

  ceiling_is_not_too_low(step, key)
  distance_is_not_too_high(rival)
  prove distance_of(rival_key) > distance_of(ceiling(key, step.weight))
  is_between(
    step.exact(),
    distance_of(ceiling(key, step.weight)),
    distance_of(rival_key),
    rival.squared * rival.weight,
    rival.exact(),
  )
}
