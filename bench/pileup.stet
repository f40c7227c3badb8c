// Times pileup correction beside plain clustering, with several radii and rapidity limits.

import jets { Radius, RapidityLimit }
import random
import ../demo/collisions { collision }
import ./timing { mean_ms }

// Each line times about this many particles, in as many events as that takes.
const particles_per_line = 100_000

fn report(count: Size, limit: RapidityLimit, radius: Radius) {
  var rng = random.new(1), plain = 0s, clustering = 0s, trimming = 0s, branches = 0
  events = particles_per_line.ceil_div(count)
  for _ in 0..events {
    particles = collision(edit rng, count)
    start = Clock.monotonic()
    _ = jets.cluster(particles, radius)
    middle = Clock.monotonic()
    event = jets.cluster_corrected(particles, limit, radius)
    clustered = Clock.monotonic()
    for jet in event.jets { branches += jets.trim_corrected(jet).kept.size }
    trimming += Clock.monotonic() - clustered
    (plain, clustering) = (plain + (middle - start), clustering + (clustered - middle))
  }

  label =
    "{count.with_commas().pad_start(9)} particles, limit {limit}, radius {radius.to_fixed(1)}:"
  times = "corrected {mean_ms(clustering, events, 2)}, trim {mean_ms(trimming, events, 2)}"
  Console.print("{label} plain {mean_ms(plain, events, 2)}, {times}  ({branches} branches)")
}

fn main() {
  for count in [100, 2000, 10_000, 100_000] { report(count, 5.0, 0.4) }
  for limit in [1.0, 5.0, 10.0] {
    for radius in [0.1, 1.0, 1.5, 3.0, 10.0] { report(10_000, limit, radius) }
  }
}
