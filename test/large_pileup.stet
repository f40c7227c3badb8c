// Corrects and trims collisions that are far too large for the plain version. A sample of probes is
// checked by the definition: a very soft particle is put there, and the event is clustered again.

import jets { CorrectedEvent, Momentum, Radius }
import random
import ../core/pileup/band { Band, Probe }
import ../demo/collisions { collision, particle }
import ./helpers/accounting { has_each_once }
import ./helpers/arguments { count_argument }
import ./helpers/generators { scaled }

const count = 10_000
const limit = 4.0

// The collision is scaled up by this, so that a particle of 10 GeV is very soft beside it. A
// smaller one would be moved off its probe when it's rounded to integers.
const scale = 100_000_000

fn check_probe(particles: [Momentum], radius: Radius, event: CorrectedEvent, probe: Probe) {
  place = Band(limit).direction_of(probe)
  again = jets.cluster(particles + [particle(10.0, place.rapidity, place.azimuth)], radius)
  gatherer = again.jets.first_where(jet => jet.particles.last() == particles.size)
    else panic("the soft particle is lost")

  // Neither is found if the probe has no jet, or one that's all pileup.
  expected = event.jets.find_where(jet => jet.raw.particles[0] == gatherer.particles[0])
  if event.jets.find_where(jet => jet.probes.has(probe)) != expected {
    panic("probe {probe} went to the wrong jet, with a radius of {radius}")
  }
}

fn check_accounts(event: CorrectedEvent, size: Size) {
  var seen = event.rejected.map(entry => entry.particle), probes = Set<Probe>()
  for jet in event.jets {
    trimmed = jets.trim_corrected(jet)
    branches = trimmed.kept + trimmed.removed
    for branch in branches { seen.extend(branch.raw.particles) }
    if branches.flat_map(branch => branch.probes).sorted() != jet.probes {
      panic("a jet's branches don't share out its probes")
    }

    if probes.has_any(Set.of(jet.probes)) { panic("a probe counts for two jets") }
    probes.extend(jet.probes)
  }

  if not has_each_once(seen, size) { panic("a particle was lost or counted twice") }
}

// For a longer search, pass the number of probes to check at each radius.
fn main() {
  samples = count_argument(100)
  var rng = random.new(4)
  for radius in [0.1, 0.4, 1.0] {
    particles = scaled(collision(edit rng, count), scale).filter(p => p.rapidity().abs() < limit)
    event = jets.cluster_corrected(particles, limit, radius)
    check_accounts(event, particles.size)
    for _ in 0..samples {
      check_probe(particles, radius, event, rng.below(Band(limit).probe_count()))
    }
  }
}
