// Inputs that several tests and scripts share.

import math { pi, tau }
import random { Rng }
import ../../core/momentum { Momentum }
import ../../demo/collisions { particle }

pub fn of(px: Int, py: Int, pz: Int, energy: Int) -> Momentum { Momentum { px, py, pz, energy } }

// The same particles, in a unit that's this many times finer.
pub fn scaled(particles: [Momentum], factor: Int) -> List<Momentum> {
  particles.map(p => of(factor * p.px, factor * p.py, factor * p.pz, factor * p.energy))
}

// A particle with a direction, whose parts each have up to this many bits.
pub fn of_any_size(edit rng: Rng, bits: Int) -> Momentum {
  (px, py, pz) =
    (signed_part(edit rng, bits), signed_part(edit rng, bits), signed_part(edit rng, bits))
  Momentum { px, py, pz, energy: pz.abs() + signed_part(edit rng, bits).abs() }
}

fn signed_part(edit rng: Rng, bits: Int) -> Int {
  magnitude = 1 + rng.below(1 << rng.below(bits))
  if rng.chance(0.5) { magnitude } else { -magnitude }
}

// A lattice across ±π, in which each particle is moved by up to `jitter`.
pub fn lattice(edit rng: Rng, count: Size, jitter: F64) -> List<Momentum> {
  var particles = List<Momentum>()
  side = count.isqrt() + 1
  for at in 0..count {
    pt = 1e9 * (F64(rng.between(1, 3)) + jitter * rng.float())
    (rapidity, azimuth) = (0.2 * F64(at / side), 2.8 + 0.2 * F64(at % side))
    particles.push(particle(pt, rapidity + jitter * rng.float(), azimuth + jitter * rng.float()))
  }

  rng.shuffle(edit particles)
  particles
}

// Twelve particles at one rapidity, at azimuths of -165°, -135° and so on up to 165°.
pub fn ring(pt: F64, rapidity: F64, mass: F64 = 0.0) -> List<Momentum> {
  List.filled_by(12, at => particle(pt, rapidity, pi * (F64(at) - 5.5) / 6.0, mass))
}

// A particle at the centre of each cell, for a rapidity limit of 1.
pub fn carpet(pt: F64, mass: F64 = 0.0) -> List<Momentum> {
  [-0.75, -0.25, 0.25, 0.75].flat_map(rapidity => ring(pt, rapidity, mass))
}

// Particles of 1 to `hardest` GeV, of which half have a mass, spread evenly up to a rapidity.
pub fn scattered(edit rng: Rng, count: Size, extent: F64, hardest: F64) -> List<Momentum> {
  var particles = List<Momentum>()
  for _ in 0..count {
    (pt, mass) = (hardest.pow(rng.float().powi(2)), max(2.0 * rng.float() - 1.0, 0.0))
    particles.push(particle(pt, extent * (2.0 * rng.float() - 1.0), tau * rng.float(), mass))
  }

  particles
}
