// Looks for a valid call that panics or doesn't end, since nothing proves that the searches can't.
// Each event mixes several kinds of extreme particle, and some are large enough for every search.

import jets { Jet, Momentum, TooLarge }
import math { pi, tau }
import random { Rng }
import ../demo/collisions { particle }
import ./helpers/arguments { count_argument }
import ./helpers/generators { of_any_size }

type Kind = any_size | beam_edge | on_the_seam | copied | nudged | opposed | ordinary

// A thousand parts with this many bits add up to nearly the largest Int.
const bits = 53
const most = 1 << bits

fn particle_of(edit rng: Rng, kind: Kind, earlier: Momentum) -> Momentum {
  drawn = of_any_size(edit rng, bits)
  match kind {
    :any_size => drawn
    :beam_edge => Momentum {
      ..drawn,
      pz: drawn.pz.sign() * (most - rng.between(1, 9)),
      energy: most,
    }
    :on_the_seam => Momentum { ..drawn, px: -drawn.px.abs(), py: rng.between(-1, 1) }
    :copied => earlier
    :nudged => Momentum { ..earlier, py: earlier.py + rng.between(-9, 9) }
    :opposed => Momentum { ..earlier, px: -earlier.px, py: -earlier.py }
    :ordinary => particle(1e4.pow(rng.float()), rng.normal(), tau * rng.float())
  }
}

fn any_radius(edit rng: Rng) -> F64 {
  edges = [F64.smallest_normal(), 3.0, pi, F64.max_value()]
  match rng.below(3) {
    0 => edges[rng.below(edges.size)]
    1 => 1e-10.pow(rng.float())
    else => 0.1 + 2.9 * rng.float()
  }
}

fn try_event(seed: Size) {
  var rng = random.new(seed), particles: List<Momentum> = [particle(1.0, 0.0, 0.0)]
  var kinds = List<Kind>()
  for _ in 0..rng.between(1, 3) { kinds.push(Kind.all[rng.below(Kind.all.size)]) }
  for _ in 0..rng.below(if seed % 4 == 0 { 1000 } else { 260 }) {
    (kind, earlier) = (kinds[rng.below(kinds.size)], particles[rng.below(particles.size)])
    particles.push(particle_of(edit rng, kind, earlier))
  }

  found = jets.cluster(particles, any_radius(edit rng)).jets
  for jet in found {
    if jets.trim(jet, any_radius(edit rng), rng.float()).kept.is_empty() {
      panic("no branch stayed")
    }
  }

  // A particle can have far more pt than energy, so making its jet massless can be too large.
  _ = try_correction(edit rng, particles) catch TooLarge(_) {}
  for jet in found { try_centring(edit rng, jet) }
}

fn try_centring(edit rng: Rng, jet: Jet) {
  centred = jets.centre(jet) catch TooLarge(_) {
    // Only a turn makes a sum larger, and then it's at most the sum of the particles' pt.
    if jet.tree[..jet.particles.size].sum(leaf => leaf.momentum.pt()) > 9.22e18 { return }
    panic("a jet that fits wasn't centred")
  }

  if not centred.tree.all(node => node.momentum.has_rapidity()) {
    panic("a centred node has no rapidity")
  }

  for branch in jets.trim(centred, any_radius(edit rng), rng.float()).kept {
    _ = jets.centre(branch)
  }
}

fn try_correction(edit rng: Rng, particles: [Momentum]) {
  limit = [0.5, 10.0, 0.5 * 20.0.pow(rng.float())][rng.below(3)]
  for jet in jets.cluster_corrected(particles, limit, any_radius(edit rng)).jets {
    if not jet.corrected.has_rapidity() { panic("a corrected jet has no rapidity") }
    if jets.trim_corrected(jet, any_radius(edit rng), rng.float()).kept.is_empty() {
      panic("no corrected branch stayed")
    }
  }
}

// For a longer search, pass the number of events.
fn main() {
  for seed in 0..count_argument(300) { try_event(seed) }
}
