// Compares centring with its plain version, on generated jets.

import jets { Jet, Momentum, Node, TooLarge, centre, cluster, trim }
import random
import ../../demo/collisions { collision }
import ../helpers/generators { of_any_size, scaled }
import ../plain/plain_centring { centred_by_scaling, plainly_centred }

fn expect_near(p: Momentum, exact: [F64; 4]) {
  (across, along) = (max(2.0, 1e-12 * exact[0].hypot(exact[1])), max(2.0, 1e-12 * exact[3]))
  expect F64(p.px).is_near(exact[0], across) and F64(p.py).is_near(exact[1], across)
  expect F64(p.pz).is_near(exact[2], along) and F64(p.energy).is_near(exact[3], along)
}

fn branches_of(node: Node) -> (Size, Size) {
  :merge(harder, softer) = node.origin else panic("the particles come first")
  (harder, softer)
}

fn expect_centred(jet: Jet, plain: fn(Momentum, Momentum) -> [F64; 4]) {
  centred = centre(jet)
  count = jet.particles.size
  expect centred.particles == jet.particles and centred.tree.size == jet.tree.size
  expect centred.tree.all(node => node.momentum.has_rapidity())
  for at, leaf in centred.tree[..count] {
    expect leaf.origin == jet.tree[at].origin and leaf.momentum.pt() > 0.0
    expect_near(leaf.momentum, plain(jet.tree[at].momentum, jet.momentum()))
  }

  for at in count..jet.tree.size {
    (a, b) = branches_of(jet.tree[at])
    (first, second) = (centred.tree[a].momentum, centred.tree[b].momentum)
    expect centred.tree[at].momentum == first.plus(second)
    expect branches_of(centred.tree[at]) == if first.pt() >= second.pt() { (a, b) } else { (b, a) }
  }

  trimmed = trim(centred)
  expect (trimmed.kept + trimmed.removed).flat_map(branch => branch.particles).sorted()
    == jet.particles
}

test "a collision's jets and branches are centred as the plain version has it" (seed: u32) {
  var rng = random.new(seed)
  for jet in cluster(collision(edit rng, rng.below(150)), 0.1 + 3.9 * rng.float()).jets {
    for each in [jet] + trim(jet).kept { expect_centred(each, plainly_centred) }

    Momentum { py, pz, .. } = centre(jet).momentum()
    expect max(py.abs(), pz.abs()) <= jet.particles.size
  }
}

test "jets of any size are centred, however soft they are or near the beam" (seed: u32) {
  var rng = random.new(seed), particles = List<Momentum>()
  bits = rng.between(2, 58)
  for _ in 0..rng.below(30) { particles.push(of_any_size(edit rng, bits)) }
  for jet in cluster(particles, 0.1 * 500.0.pow(rng.float())).jets {
    expect_centred(jet, centred_by_scaling)
  }
}

test "trimming a centred jet keeps the same particles, if the unit is fine" (seed: u32) {
  var rng = random.new(seed)
  particles = scaled(collision(edit rng, rng.below(150)), 1_000_000)
  for jet in cluster(particles, radius: 1.0).jets {
    expect trim(centre(jet)).particles() == trim(jet).particles()
  }
}

// A turn can leave these with more in all than `cluster` would take, though any group of them fits.
test "a jet that fills the integers is too large, or is centred and can be trimmed" (seed: u32) {
  var rng = random.new(seed), particles = List<Momentum>()
  count = rng.between(1, 12)
  most = Int.max_value() / count
  for _ in 0..count {
    (px, py) = (most * (2 * rng.below(2) - 1), most * (2 * rng.below(2) - 1))
    particles.push(Momentum { px, py, pz: rng.below(most), energy: most })
  }

  jet = cluster(particles, radius: 100.0).jets[0]
  exact = particles.map(p => centred_by_scaling(p, jet.momentum()))
  largest = [0, 1].flat_map(at => [1.0, -1.0].map(sign => exact.sum(p => max(sign * p[at], 0.0))))
  fullness = (largest.max() else panic("there are four")) / F64(Int.max_value())
  centred = centre(jet) catch TooLarge(_) {
    expect fullness > 1.0 - 1e-12
    return
  }

  expect fullness < 1.0 + 1e-12
  expect_centred(jet, centred_by_scaling)
  expect not trim(centred, 0.1 + 4.0 * rng.float(), rng.float()).kept.is_empty()
}
