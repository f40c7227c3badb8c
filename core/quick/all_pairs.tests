import math { tau }
import random { Rng }
import ../../demo/collisions { particle }
import ../../test/helpers/generators { lattice }
import ../careful/careful

// The first plans, with most of them lowered to mere bounds whose low bits could be anything.
fn outdated_plans(edit rng: Rng, points: [Points], count: Size, radius: Radius) -> List<Row> {
  require count <= lanes

  mask = mask_for(points.size)
  var clusters = planned_from_all(points, count, Reach(radius))
  least = least_of(clusters[0].best)
  for slot in 0..count {
    if rng.chance(0.05) { continue }
    bound = least - if rng.chance(0.2) { 0 } else { i32(rng.below(1 << 27)) }
    clusters[0].best[slot] = (bound & ~mask) | i32(rng.between(0, mask))
    clusters[0].second[slot] = (bound & ~mask) | i32(rng.between(0, mask))
  }

  clusters
}

test "whichever plans are out of date, a search takes the careful version's steps" (
  seed: u32,
  measure: Measure,
) {
  var rng = random.new(seed)
  particles = lattice(edit rng, rng.between(3, 9), jitter: 1e-7)
  history = careful.history(particles, measure, 0.4)

  // Five rows need the bits for eight, and so those can name a slot that's not there at all.
  var points = distance.points_of(particles, measure)
  points.grow_to(5, Points {})
  for _ in 0..20 {
    clusters = outdated_plans(edit rng, points, particles.size, 0.4)
    if run(clusters, particles, measure, 0.4) is some(found) {
      expect history.near_ties.is_empty() and found == history.outcome()
    }
  }
}

// Rounding can put two equal distances on either side of the bits that a key keeps.
test "a tie is given up, however many bits a key has lost to its slot" (seed: u32) {
  var rng = random.new(seed)
  for _ in 0..20 {
    var momenta: List<Momentum> = [particle(1e9, 0.0, 0.0)]
    (separation, heading) = (0.2 + 0.15 * rng.float(), tau * rng.float())
    for angle in [heading, heading + 2.0] {
      momenta.push(particle(1e8, separation * angle.cos(), separation * angle.sin()))
    }

    var points = distance.points_of(momenta, :anti_kt)
    points.grow_to(if rng.chance(0.2) { 1 } else { 33 }, Points {})
    clusters = planned_from_all(points, momenta.size, Reach(0.4))
    expect run(clusters, momenta, :anti_kt, 0.4) is none
  }
}
