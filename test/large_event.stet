// Clusters, trims and centres a collision that's far too large for the plain version.

import jets { Momentum }
import random
import ../demo/collisions { collision, gev }
import ./helpers/accounting { has_each_once }

const count = 30_000

fn main() {
  var rng = random.new(3)
  particles = collision(edit rng, count)
  event = jets.cluster(particles, min_pt: F64(50 * gev))

  var seen = event.rejected.map(entry => entry.particle)
  for jet in event.jets {
    if jet.momentum() != Momentum.total(jet.particles.map(index => particles[index])) {
      panic("a jet isn't the sum of its particles")
    }

    trimmed = jets.trim(jet)
    for branch in trimmed.kept + trimmed.removed { seen.extend(branch.particles) }

    centred = jets.centre(jet)
    Momentum { py, pz, .. } = centred.momentum()
    if centred.particles != jet.particles or max(py.abs(), pz.abs()) > jet.particles.size {
      panic("a jet wasn't centred")
    }
  }

  if not has_each_once(seen, count) { panic("a particle was lost or counted twice") }

  // A quarter turn puts every particle in another tile, and other jets across ±π.
  turned =
    jets.cluster(particles.map(p => Momentum { ..p, px: -p.py, py: p.px }), min_pt: F64(50 * gev))
  if turned.jets.map(jet => jet.particles) != event.jets.map(jet => jet.particles) {
    panic("turning the collision around the beam changed its jets")
  }
}
