import math { pi, tau }
import random { Rng }
import ../../demo/collisions { particle }
import ../../test/helpers/generators { of_any_size }
import ../../test/helpers/replay { plain_power }
import ../../test/plain/plain { Plain }

// No key is above the true distance times this, and no ceiling is below that. So a key that's above
// another step's ceiling belongs to a step that really comes later.
const watershed = 1.0 + 7e-6

// The range of a step's true distance in the quick search's units, if its separation were off by as
// much as a near tie allows.
fn true_range(model: Plain, i: Int, j: Int) -> (F64, F64) {
  scale = min(model.active[i].scale, model.active[j].scale)
  separation = (model.distance(i, j) / scale).sqrt() * model.radius
  unit = scale * F64(pt_scale).powi(model.power) / (grain * grain)
  (max(separation - 1e-12, 0.0).powi(2) * unit, (separation + 1e-12).powi(2) * unit)
}

fn expect_bounds(distance: F32, weight: F32, range: (F64, F64)) {
  key = key_of(distance)
  expect key == 0 or F64(distance_of(rows.marked(key, lanes - 1))) <= range.0 * watershed

  // A ceiling that's much too high would make every step a close call.
  most = F64(distance_of(ceiling(key, weight)))
  expect range.1 * watershed <= most <= range.1 * 1.0001 + 1e7 * F64(weight)
}

// Checks the merge of two particles and the finish of the first, by both ways of finding a point.
fn expect_steps_bounded(pair: [Momentum], measure: Measure, radius: F64) {
  model = Plain(pair, plain_power(measure), radius)
  row = points_of(pair, measure)[0]
  reach = Reach(radius)
  (merge, finish) = (true_range(model, 0, 1), true_range(model, 0, 0))
  for from in [row.point(0), point_of(pair[0], measure)] {
    weight = lesser(from.weight, row.weights[1])
    expect_bounds(row.distances(from, F32.infinity())[1], weight, merge)
    expect_bounds(reach.radius_squared * from.weight, from.weight, finish)
    if merge.0 <= min(finish.1, true_range(model, 1, 1).1) {
      expect row.distances(from, reach.squared)[1].is_finite()
      expect (Int(from.position.rapidity) - row.rapidities[1]).abs() <= reach.grains
    }
  }
}

// Half of these pairs have ±π between them.
fn pair_apart(edit rng: Rng, separation: F64) -> [Momentum; 2] {
  (rapidity, heading) = (8.0 * rng.float() - 4.0, tau * F64(rng.below(16)) / 16.0)
  azimuth = if rng.chance(0.5) { pi } else { tau * rng.float() }
  (along, around) = (0.5 * separation * heading.cos(), 0.5 * separation * heading.sin())
  [
    particle(1e10.pow(rng.float()), rapidity + along, azimuth + around),
    particle(1e10.pow(rng.float()), rapidity - along, azimuth - around),
  ]
}

test "a true distance is between its key and its ceiling, at every separation" (
  seed: u32,
  measure: Measure,
) {
  var rng = random.new(seed)
  for digits in 0..10 {
    separation = 3.0 * 0.1.pow(F64(digits) + rng.float())
    expect_steps_bounded(pair_apart(edit rng, separation), measure, separation)
  }
}

test "a true distance is between its key and its ceiling, for momenta of every size" (
  seed: u32,
  measure: Measure,
) {
  var rng = random.new(seed)
  for _ in 0..10 {
    pair = [of_any_size(edit rng, 62), of_any_size(edit rng, 62)]
    expect_steps_bounded(pair, measure, 3.0 * 1e-9.pow(rng.float()))
  }
}

test "the softest and hardest particles keep their bounds, from one end of the beam to the other" {
  most = Int.max_value()
  (px, py) = each((1, 0), (most, most))
  forward = Momentum { px, py, pz: most - 1, energy: most }
  other = each(forward, Momentum { px: -px, py: -py, pz: 1 - most, energy: most })
  expect_steps_bounded([forward, other], each(Measure.all), each(1e-100, 3.0))
}

// The proofs take these for granted, since they can't follow a float through its bits.
test "a key is as close to its distance as the proofs suppose, in every octave" {
  for octave in 1..255 {
    // The low bits are worth the most at the start of an octave.
    for low in [0, 1, places - 1, places, (1 << 23) - 1] {
      distance = F32.from_bits(u32((octave << 23) | low))
      key = key_of(distance)
      expect F64(distance) * (1.0 - 1.2e-7 * F64(places)) <= F64(distance_of(key)) <= F64(distance)
      expect F64(distance_of(rows.marked(key, lanes - 1))) <= F64(distance) * (1.0 + 2e-6)
      expect key_of(-distance) == 0
    }
  }
}
