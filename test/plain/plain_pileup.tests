// The plain version of pileup correction. Like ./plain, it must call none of the package's code.

import jets { Momentum }
import math { pi, tau }
import ./plain { Plain }

pub fn plain_rapidity(p: Momentum) -> F64 {
  (F64(i128(p.energy) + p.pz).ln() - F64(i128(p.energy) - p.pz).ln()) / 2.0
}

fn plain_azimuth(p: Momentum) -> F64 { F64(p.py).atan2(F64(p.px)) }
fn plain_pt(p: Momentum) -> F64 { F64(p.px).hypot(F64(p.py)) }

fn rows_within(limit: F64) -> Int {
  var rows = 0
  while F64(rows) < 4.0 * limit { rows += 1 }
  rows
}

// The pt density and the mass density.
pub fn plain_densities(particles: [Momentum], limit: F64) -> (F64, F64) {
  (height, width) = (2.0 * limit / F64(rows_within(limit)), tau / 12.0)
  places = particles.map(p => (plain_rapidity(p) + limit, plain_azimuth(p) + pi))
  var pts = List<F64>(), masses = List<F64>()
  for row in 0..rows_within(limit) {
    for column in 0..12 {
      var pt = 0.0, mass = 0.0
      for at, p in particles {
        (along, around) = (places[at].0 / height, places[at].1 / width)
        if F64(row) <= along < F64(row + 1) and F64(column) <= around < F64(column + 1) {
          pt += plain_pt(p)
          mass += max((F64(p.energy - p.pz) * F64(p.energy + p.pz)).sqrt() - plain_pt(p), 0.0)
        }
      }

      pts.push(pt)
      masses.push(mass)
    }
  }

  (plain_median(pts) / (height * width), plain_median(masses) / (height * width))
}

fn plain_median(values: [F64]) -> F64 {
  var rest = values.sorted_by(value => value)
  while rest.size > 2 { rest = copy rest[1..rest.size - 1] }
  (rest[0] + rest[1]) / 2.0
}

// A probe's rapidity and azimuth. They're numbered a row at a time.
pub fn plain_probe(number: Int, limit: F64) -> (F64, F64) {
  along = F64(2 * (number / 120) + 1) / F64(10 * rows_within(limit))
  around = F64(2 * (number % 120) + 1) / 120.0
  (limit * (along - 1.0), pi * (around - 1.0))
}

fn squared_separation(probe: (F64, F64), rapidity: F64, azimuth: F64) -> F64 {
  around = pi - (pi - (probe.1 - azimuth).floor_mod(tau)).abs()
  (probe.0 - rapidity).powi(2) + around.powi(2)
}

// For each probe, the first particle of the jet that gathers it. A vanishingly soft particle has an
// infinite scale and changes no group, so it merges once it's closer to one than the next step is.
pub fn plain_owners(particles: [Momentum], limit: F64, radius: F64) -> List<Int?> {
  probes = List.filled_by(1200 * rows_within(limit), at => plain_probe(at, limit))
  var model = Plain(particles, plain.anti_kt, radius)
  var joined: List<Int?> = List.filled(probes.size, none)
  while not model.active.is_empty() {
    (i, j) = model.closest()
    for at, probe in probes {
      if joined[at] is not none { continue }

      var least = model.distance(i, j)
      for group in model.active {
        apart = squared_separation(probe, group.rapidity, group.azimuth)
        distance = group.scale * apart / (radius * radius)
        if distance < least { (joined[at], least) = (group.members[0], distance) }
      }
    }

    model.apply(i, j)
  }

  joined.map(member => {
    particle = try member
    model.finished.first_where(group => group.members.has(particle))?.members[0]
  })
}

// For each of these probes, the nearest of these particles.
pub fn plain_nearest(
  particles: [Momentum],
  members: [Size],
  probes: [Size],
  limit: F64,
) -> List<Size> {
  places = members.map(at => (plain_rapidity(particles[at]), plain_azimuth(particles[at])))
  probes.map(probe => {
    at = places.find_min_by(((y, phi)) => squared_separation(plain_probe(probe, limit), y, phi))
    members[at else panic("a jet has a particle")]
  })
}

pub fn plain_patch_area(limit: F64) -> F64 { 2.0 * limit * tau / F64(1200 * rows_within(limit)) }

// The px, py, pz and energy that these probes carry, before they're rounded.
pub fn plain_share(probes: [Size], limit: F64, d: F64, m: F64) -> [F64; 4] {
  area = plain_patch_area(limit)
  var sum = [0.0; 4]
  for probe in probes {
    (y, phi) = plain_probe(probe, limit)
    carried = [d * phi.cos(), d * phi.sin(), (d + m) * y.sinh(), (d + m) * y.cosh()]
    for at in 0..4 { sum[at] += area * carried[at] }
  }

  sum
}

fn squared_pt(p: Momentum) -> i128 { i128(p.px) * p.px + i128(p.py) * p.py }

pub fn expect_plain_correction(corrected: Momentum, raw: Momentum, share: Momentum) {
  nothing = Momentum { px: 0, py: 0, pz: 0, energy: 0 }
  left = Momentum {
    px: raw.px - share.px,
    py: raw.py - share.py,
    pz: raw.pz - share.pz,
    energy: raw.energy - share.energy,
  }

  if share == nothing {
    expect corrected == raw
  } else if squared_pt(share) >= squared_pt(raw) {
    expect corrected == nothing
  } else if left.energy >= 0
      and i128(left.energy) * left.energy >= squared_pt(left) + i128(left.pz) * left.pz {
    expect corrected == left
  } else {
    (pt, y) = (plain_pt(left), plain_rapidity(raw))
    slack = 1e-13 * pt * y.cosh()
    expect (corrected.px, corrected.py) == (left.px, left.py)
    expect F64(corrected.pz).is_near(pt * y.sinh(), 0.5 + slack)
    expect corrected.energy > corrected.pz.abs()
    expect F64(corrected.energy).is_near(pt * y.cosh(), 0.5 + slack)
      or (corrected.energy == corrected.pz.abs() + 1
        and F64(corrected.energy - 1).is_near(pt * y.cosh(), 0.5 + slack))
  }
}
