// Times clustering, trimming and centring, on collisions of several sizes and some awkward inputs.

import jets { Momentum }
import math { tau }
import random
import ../demo/collisions { collision, particle, spray }
import ./timing { mean_ms }

// Each line times about this many particles, in as many events as that takes.
const particles_per_line = 400_000

type Shape = collision | one_jet | lattice | ring | identical | needle

fn event_of(edit rng: random.Rng, shape: Shape, count: Size) -> List<Momentum> {
  match shape {
    :collision => collision(edit rng, count)
    :one_jet => spray(edit rng, count, particle(5000.0, 0.0, 0.0))
    :lattice => {
      side = count.isqrt()
      spacing = tau / F64(side)
      List.filled_by(
        count,
        at => particle(1e6, spacing * F64(at / side) - 3.0, spacing * F64(at % side)),
      )
    }
    :ring => {
      angles = List.filled_by(count - 1, at => tau * F64(at) / F64(count - 1))
      angles.map(angle => particle(1.0, 0.3 * angle.cos(), 0.3 * angle.sin()))
        + [particle(1e6, 0.0, 0.0)]
    }
    :identical => List.filled(count, particle(1.0, 0.0, 0.0))
    :needle => List.filled_by(count, _ => {
      particle(1.0 + 49.0 * rng.float(), 1e-6 * rng.float(), 1e-6 * rng.float())
    })
  }
}

fn report(shape: Shape, count: Size, events: Size) {
  var rng = random.new(1), clustering = 0s, trimming = 0s, centring = 0s
  var branches = 0, near_ties = 0
  for _ in 0..events {
    particles = event_of(edit rng, shape, count)
    start = Clock.monotonic()
    event = jets.cluster(particles)
    clustered = Clock.monotonic()
    for jet in event.jets { branches += jets.trim(jet).kept.size }
    trimmed = Clock.monotonic()
    for jet in event.jets { _ = jets.centre(jet) }
    centring += Clock.monotonic() - trimmed
    trimming += trimmed - clustered
    clustering += clustered - start
    near_ties += event.near_ties.size
  }

  label = "{shape.name.pad_end(9)} {count.with_commas().pad_start(9)} particles:"
  times = "cluster {mean_ms(clustering, events, 4)}, trim {mean_ms(trimming, events, 4)}"
    + ", centre {mean_ms(centring, events, 4)}"
  Console.print("{label} {times}  ({events} events, {branches} branches, {near_ties} near ties)")
}

fn main() -> u8 {
  match Env.args() {
    [] => {
      for count in [20, 100, 500, 2000, 10_000, 100_000] {
        report(:collision, count, particles_per_line / count)
      }

      for shape in Shape.all[1..] { report(shape, 10_000, 1) }
    }
    [argument] if argument.to_int() is some(count) and 1 <= count <= u32.max_value() =>
      report(:collision, count, particles_per_line.ceil_div(count))
    else => {
      Log.line("usage: bench [PARTICLES]")
      return 2
    }
  }

  0
}
