// A toy simulation of collisions, for the demo, the benchmark and the tests. Momenta are in keV.

import jets { Momentum }
import math { tau }
import random { Rng }

pub const gev = 1_000_000

// A particle from its transverse momentum and mass in GeV, and its direction.
pub fn particle(pt: F64, rapidity: F64, azimuth: F64, mass: F64 = 0.0) -> Momentum {
  transverse_mass = if mass == 0.0 { pt } else { pt.hypot(mass) }
  Momentum {
    px: in_kev(pt * azimuth.cos()),
    py: in_kev(pt * azimuth.sin()),
    pz: in_kev(transverse_mass * rapidity.sinh()),
    energy: in_kev(transverse_mass * rapidity.cosh()),
  }
}

fn in_kev(value: F64) -> Int {
  (value * F64(gev)).round().to_int() else panic("a simulated momentum fits in an Int")
}

// Two hard sprays of two prongs each, back to back, over soft radiation in all directions.
pub fn collision(edit rng: Rng, count: Size) -> List<Momentum> {
  var particles = List<Momentum>()
  prong_size = min(count / 8, 25)
  heading = tau * rng.float()
  for azimuth in [heading, heading + tau / 2.0] {
    rapidity = rng.normal()
    particles.append(spray(edit rng, prong_size, particle(200.0, rapidity, azimuth)))
    particles.append(spray(edit rng, prong_size, particle(90.0, rapidity + 0.2, azimuth + 0.2)))
  }

  with_soft_radiation(edit rng, particles, count)
}

// Two to six hard sprays of one to three prongs each, over soft radiation in all directions. The
// sprays alone can come to more than `count` particles.
pub fn busy_collision(edit rng: Rng, count: Size) -> List<Momentum> {
  var particles = List<Momentum>()
  for _ in 0..rng.between(2, 6) {
    (rapidity, azimuth) = (5.0 * rng.float() - 2.5, tau * rng.float())
    (prongs, size) = (rng.between(1, 3), rng.between(20, 75))
    for prong in 0..prongs {
      pt = 20.0 + 280.0 * rng.float()
      parent = particle(pt, rapidity + 0.15 * rng.normal(), azimuth + 0.15 * rng.normal())
      particles.append(spray(edit rng, (size + prong) / prongs, parent))
    }
  }

  with_soft_radiation(edit rng, particles, count)
}

// Adds particles of about 0.6 GeV until there are `count`, and shuffles them all.
fn with_soft_radiation(
  edit rng: Rng,
  take particles: List<Momentum>,
  count: Size,
) -> List<Momentum> {
  while particles.size < count {
    pt = 0.1 + 0.5 * exponential(edit rng)
    particles.push(particle(pt, 10.0 * rng.float() - 5.0, tau * rng.float()))
  }

  rng.shuffle(edit particles)
  particles
}

// Particles that are scattered around a parent's direction, and roughly share its momentum.
pub fn spray(edit rng: Rng, count: Size, parent: Momentum, width: F64 = 0.04) -> List<Momentum> {
  var particles = List<Momentum>()
  for _ in 0..count {
    pt = parent.pt() / F64(gev) * exponential(edit rng) / F64(count)
    rapidity = parent.rapidity() + width * rng.normal()
    particles.push(particle(pt, rapidity, parent.azimuth() + width * rng.normal()))
  }

  particles
}

fn exponential(edit rng: Rng) -> F64 { -(1.0 - rng.float()).ln() }
