// Measures an event's pileup, which is taken to be spread evenly over the band.

import ./band { Band }
import ./direction { Direction }
import ./momentum { Momentum, transverse_mass }

// The densities are in the particles' unit, for each unit of area.
pub data Background { band: Band, pt_density: F64, mass_density: F64 }

// Every particle must have a direction that's in the band, and no sum of them may overflow.
pub fn Background.of(particles: [Momentum], band: Band) -> Background {
  var pts = List.filled(band.cell_count(), 0.0), masses = List.filled(band.cell_count(), 0.0)
  for particle in particles {
    cell = band.cell_of(Direction(particle))
    pts[cell] += particle.pt()
    masses[cell] += mass_excess(particle)
  }

  area = band.cell_area()
  Background { band, pt_density: median(pts) / area, mass_density: median(masses) / area }
}

// √(energy² - pz²) - pt, or 0 if that's negative. The two almost cancel for a light particle, so
// their squares are subtracted before they're rounded.
fn mass_excess(particle: Momentum) -> F64 {
  Momentum { px, py, pz, energy } = particle
  mass_squared = i128(energy) * energy - i128(pz) * pz - i128(px) * px - i128(py) * py
  if mass_squared <= 0 { return 0.0 }

  F64(mass_squared) / (transverse_mass(particle) + particle.pt())
}

fn median(take sums: List<F64>) -> F64 {
  require sums.size > 0, sums.size % 2 == 0

  sums.sort_by(sum => sum)
  (sums[sums.size / 2 - 1] + sums[sums.size / 2]) / 2.0
}
