// Times a theorist's sample of collisions. Each is clustered twice, and its jets are trimmed. The
// digest covers every answer, so two builds that print the same one agree on the whole sample.

import jets { Jet, Momentum, Radius }
import random
import ../demo/collisions { busy_collision, gev }
import ./timing { in_ms }

table Batch | events: Int | fewest: Int | most: Int {
  small     | 4000        | 200         | 800
  medium    | 600         | 1900        | 2100
  crowded   | 100         | 9500        | 10_500
}

table Pass | radius: Radius | min_gev: Int {
  narrow   | 0.4            | 20
  wide     | 1.0            | 200
}

type Digest { value: u64 = 0 }

fn Digest.add(edit self, number: Int) {
  @value = (@value.rotate_left(5) ^ u64.wrap(number)) *% 0x517c_c1b7_2722_0a95
}

fn Digest.add_momentum(edit self, momentum: Momentum) {
  for part in [momentum.px, momentum.py, momentum.pz, momentum.energy] { @add(part) }
}

fn Digest.add_jets(edit self, found: [Jet]) {
  @add(found.size)
  for jet in found {
    for index in jet.particles { @add(index) }
    for node in jet.tree {
      @add_momentum(node.momentum)
      match node.origin {
        :particle(index) => @add(index)
        :merge(harder, softer) => @add(harder * jet.tree.size + softer)
      }
    }
  }
}

fn Digest.add_ties(edit self, ties: [jets.NearTie]) {
  for tie in ties {
    for byte in "{tie}".bytes { @add(byte) }
  }
}

type Totals { clustering: Duration = 0s, trimming: Duration = 0s, jets: Int = 0, ties: Int = 0 }

fn analyze(particles: [Momentum], pass: Pass, edit totals: Totals, edit digest: Digest) {
  start = Clock.monotonic()
  event = jets.cluster(particles, pass.radius, F64(pass.min_gev * gev))
  totals.clustering += Clock.monotonic() - start
  totals.jets += event.jets.size
  totals.ties += event.near_ties.size
  digest.add_jets(event.jets)
  digest.add_ties(event.near_ties)
  for entry in event.rejected { digest.add(3 * entry.particle + Int(entry.reason)) }

  for jet in event.jets {
    before = Clock.monotonic()
    trimmed = jets.trim(jet, radius: 0.2, min_fraction: 0.05)
    totals.trimming += Clock.monotonic() - before
    totals.ties += trimmed.near_ties.size
    digest.add_momentum(trimmed.momentum)
    digest.add_jets(trimmed.kept)
    digest.add_jets(trimmed.removed)
    digest.add_ties(trimmed.near_ties)
  }
}

fn main() {
  var rng = random.new(1), digest = Digest {}, overall = 0s
  for batch in Batch.all {
    var totals = Pass.all.map(_ => Totals {})
    for _ in 0..batch.events {
      particles = busy_collision(edit rng, rng.between(batch.fewest, batch.most))
      for at, pass in Pass.all { analyze(particles, pass, edit totals[at], edit digest) }
    }

    for at, total in totals {
      label = "{batch.name.pad_end(7)} at radius {Pass.all[at].radius.to_fixed(1)}:"
      times = "cluster {in_ms(total.clustering, 1)}, trim {in_ms(total.trimming, 1)}"
      Console.print("{label} {times}  ({total.jets} jets, {total.ties} near ties)")
      overall += total.clustering + total.trimming
    }
  }

  Console.print("in all: {in_ms(overall, 1)}, digest {digest.value.hex(16)}")
}
