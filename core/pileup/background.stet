// Measures an event's pileup, which is taken to be spread evenly over the band.

import ../direction { Direction }
import ../momentum { Momentum, transverse_mass }
import ./band { Band, Probe }

// The densities are in the particles' unit, for each unit of area.
pub data Background { band: Band, pt_density: F64, mass_density: F64 }

// Every particle must have a direction that's in the band, and no sum of them may overflow.
pub fn Background.of(particles: [Momentum], band: Band) -> Background {
  var pts = List.filled(band.cell_count(), 0.0), masses = List.filled(band.cell_count(), 0.0)
  for particle in particles {
    cell = band.cell_of(Direction(particle))
    pts[cell] += particle.pt()
    masses[cell] += mass_excess(particle)
  }

  area = band.cell_area()
  Background { band, pt_density: median(pts) / area, mass_density: median(masses) / area }
}

// The sum of what these probes carry, rounded to whole units.
pub fn Background.share_of(self, probes: [Probe]) -> Momentum {
  var cos = 0.0, sin = 0.0, sinh = 0.0, cosh = 0.0
  for probe in probes {
    Direction { rapidity, azimuth } = @band.direction_of(probe)
    (cos, sin) = (cos + azimuth.cos(), sin + azimuth.sin())
    (sinh, cosh) = (sinh + rapidity.sinh(), cosh + rapidity.cosh())
  }

  across = @band.patch_area() * @pt_density
  along = @band.patch_area() * (@pt_density + @mass_density)

  // px and py always fit, since a median is at most twice the mean, and at best a share has 1/π of
  // the band's pt. Energy and pz may not, but then the share has more energy than its jet. It still
  // has as much once it's clamped, so the correction is the same.
  Momentum {
    px: (across * cos).round().to_int() else panic("a share's px fits"),
    py: (across * sin).round().to_int() else panic("a share's py fits"),
    pz: (along * sinh).round().to_int_clamped(),
    energy: (along * cosh).round().to_int_clamped(),
  }
}

// √(energy² - pz²) - pt, or 0 if that's negative. The two almost cancel for a light particle, so
// their squares are subtracted before they're rounded.
fn mass_excess(particle: Momentum) -> F64 {
  Momentum { px, py, pz, energy } = particle
  mass_squared = i128(energy) * energy - i128(pz) * pz - i128(px) * px - i128(py) * py
  if mass_squared <= 0 { return 0.0 }

  F64(mass_squared) / (transverse_mass(particle) + particle.pt())
}

fn median(take sums: List<F64>) -> F64 {
  require sums.size > 0, sums.size % 2 == 0

  sums.sort_by(sum => sum)
  (sums[sums.size / 2 - 1] + sums[sums.size / 2]) / 2.0
}
