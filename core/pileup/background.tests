import math { pi }
import random
import ../../demo/collisions { gev, particle }
import ../../test/helpers/generators { carpet, scattered }
import ../../test/plain/plain_pileup { plain_densities, plain_share }

// The summed pt of the median cell, in GeV.
fn median_pt(particles: [Momentum]) -> F64 {
  Background.of(particles, Band(1.0)).pt_density * (pi / 12.0) / F64(gev)
}

test "empty cells count, and the median is the mean of the middle two" {
  expect median_pt([]) == 0.0 and median_pt(carpet(2.0)[..23]) == 0.0
  expect median_pt(carpet(2.0)[..24]).is_near(1.0, 1e-5)
  expect median_pt(carpet(2.0)[..25]).is_near(2.0, 1e-5)
}

test "a hard particle doesn't move the median" {
  expect median_pt(carpet(2.0) + [particle(900.0, 0.1, 0.1)]).is_near(2.0, 1e-5)
}

test "too little energy counts as no mass, and takes nothing from the rest of its cell" {
  heavy = carpet(3.0, mass: 4.0)
  short = carpet(3.0).map(p => Momentum { ..p, px: 2 * p.px, py: 2 * p.py })
  expect Background.of(short, Band(1.0)).mass_density == 0.0
  expect Background.of(heavy + short, Band(1.0)).mass_density.is_near(24e6 / pi, 10.0)
}

test "a small mass isn't lost beside a large momentum" {
  unit = 1 << 58
  expect mass_excess(Momentum { px: 3 * unit, py: 4 * unit, pz: 0, energy: 5 * unit + 7 })
    .is_near(7.0, 1e-12)
}

test "the densities match the plain version's" (seed: u32) {
  var rng = random.new(seed)
  limit = 0.5 * 20.0.pow(rng.float())
  particles = scattered(edit rng, rng.below(4 * Band(limit).cell_count()), limit, 100.0)
    .filter(p => p.has_rapidity() and p.rapidity().abs() < limit)
  background = Background.of(particles, Band(limit))
  (pt_density, mass_density) = plain_densities(particles, limit)
  expect background.pt_density.is_near(pt_density, 1e-5)
  expect background.mass_density.is_near(mass_density, 1e-5)
}

test "a share matches the plain version's" (seed: u32) {
  var rng = random.new(seed)
  (limit, pt_density, mass_density) =
    (0.5 + 9.5 * rng.float(), 1e6 * rng.float(), 1e6 * rng.float())
  band = Band(limit)
  var probes = List<Probe>()
  for _ in 0..rng.below(200) { probes.push(rng.below(band.probe_count())) }
  share = Background { band, pt_density, mass_density }.share_of(probes)
  exact = plain_share(probes, limit, pt_density, mass_density)
  for at, part in [share.px, share.py, share.pz, share.energy] {
    expect F64(part).is_near(exact[at], 0.501)
  }
}
