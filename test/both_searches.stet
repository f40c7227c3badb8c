// Compares the quick searches with the careful one, on more and larger events than a test has time
// for. A bound that's a little too tight changes few events, most of them dense sprays.

import math { pi, tau }
import random { Rng }
import ../core/careful/careful
import ../core/momentum { Momentum }
import ../core/quick/all_pairs
import ../core/quick/by_belts
import ../core/steps { Measure }
import ../demo/collisions { busy_collision, particle, spray }
import ./helpers/arguments { count_argument }

// Giving up is always right, but then nothing would be compared.
const least_finished = 0.7

type Shape = collision | one_spray | clumps | hierarchy | coarse

fn event_of(edit rng: Rng, shape: Shape, count: Size) -> List<Momentum> {
  var particles = List<Momentum>()
  while particles.size < count {
    (rapidity, azimuth) = (rng.normal(), tau * rng.float())
    particles.append(match shape {
      :collision => busy_collision(edit rng, count)
      :one_spray =>
        spray(edit rng, count, particle(1e5, rapidity, pi), max(0.01, 0.001.pow(rng.float())))
      :clumps => spray(edit rng, 4, particle(1e5.pow(1.0 + rng.float()), rapidity, azimuth), 1e-3)
      :hierarchy => [particle(1e8.pow(rng.float()), rapidity, azimuth)]
      :coarse => [particle(1e-3 * rng.float(), rapidity, azimuth)]
    })
  }

  particles.filter(p => p.has_rapidity() and p.pt() > 0.0)
}

// Returns how many of the two quick searches finished.
fn compare(shape: Shape, seed: Size) -> Int {
  var rng = random.new(seed)
  particles = event_of(edit rng, shape, 3 + rng.below(if seed % 2 == 0 { 3000 } else { 300 }))
  measure: Measure = if rng.chance(0.7) { :anti_kt } else { :kt }
  radius = if rng.chance(0.5) { 0.4 } else { 0.01 + 2.99 * rng.float() }
  history = careful.history(particles, measure, radius)
  finished = [
    all_pairs.outcome_of(particles, measure, radius),
    by_belts.outcome_of(particles, measure, radius),
  ].filter_map(attempt => attempt)

  expected = history.outcome()
  for found in finished {
    if not history.near_ties.is_empty() or found != expected {
      Log.line("{shape} with seed {seed}")
      panic("the searches differ")
    }
  }

  finished.size
}

// For a longer search, pass the number of events of each shape.
fn main() {
  events = count_argument(40)
  for shape in Shape.all {
    var finished = 0
    for seed in 0..events { finished += compare(shape, seed) }
    share = F64(finished) / F64(2 * events)
    Console.print("{shape}: {share.to_fixed(2)} of the searches finished")
    if share < least_finished { panic("the quick searches gave up too often") }
  }
}
