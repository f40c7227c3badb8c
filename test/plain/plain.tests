// The plain version: the textbook algorithm, which compares all pairs at every step. The package is
// tested against it, so it must call none of the package's code.

import jets { Momentum, Reason }
import math { pi, tau }
import ../../demo/collisions { particle }

// The power of pt² in the distances.
pub const anti_kt = -1
pub const kt = 1

pub data Group { members: List<Int>, momentum: Momentum, rapidity: F64, azimuth: F64, scale: F64 }

pub data Plain { power: Int, radius: F64, active: List<Group>, finished: List<Group> }

pub fn Plain.new(particles: [Momentum], power: Int, radius: F64) -> Plain {
  active = List.filled_by(particles.size, at => group_of([at], particles[at], power))
  Plain { power, radius, active, finished: [] }
}

fn group_of(take members: List<Int>, momentum: Momentum, power: Int) -> Group {
  Momentum { px, py, pz, energy } = momentum
  Group {
    members,
    momentum,
    rapidity: (F64(i128(energy) + pz).ln() - F64(i128(energy) - pz).ln()) / 2.0,
    azimuth: F64(py).atan2(F64(px)).floor_mod(tau),
    scale: max(F64(px).powi(2) + F64(py).powi(2), 1e-12).powi(power),
  }
}

// The distance between two active groups. A group's distance to itself is its distance to the beam.
pub fn Plain.distance(self, i: Int, j: Int) -> F64 {
  a = @active[i]
  b = @active[j]
  if i == j { return a.scale }

  along = a.rapidity - b.rapidity
  around = pi - (pi - (a.azimuth - b.azimuth).abs()).abs()
  min(a.scale, b.scale) * (along * along + around * around) / (@radius * @radius)
}

pub fn Plain.closest(self) -> (Int, Int) {
  var closest = (0, 0), least = F64.infinity()
  for j in 0..@active.size {
    for i in 0..=j {
      distance = @distance(i, j)
      if distance < least { (closest, least) = ((i, j), distance) }
    }
  }

  closest
}

// Merges two active groups, or finishes one if it's given twice.
pub fn Plain.apply(edit self, i: Int, j: Int) {
  a = @active.remove(max(i, j))
  if i == j {
    @finished.push(a)
    return
  }

  b = @active.remove(min(i, j))
  sum = Momentum {
    px: a.momentum.px + b.momentum.px,
    py: a.momentum.py + b.momentum.py,
    pz: a.momentum.pz + b.momentum.pz,
    energy: a.momentum.energy + b.momentum.energy,
  }

  @active.push(group_of((a.members + b.members).sorted(), sum, @power))
}

pub fn plain_jets(particles: [Momentum], power: Int, radius: F64) -> List<Group> {
  var plain = Plain(particles, power, radius)
  while not plain.active.is_empty() {
    (i, j) = plain.closest()
    plain.apply(i, j)
  }

  plain.finished
}

// The members of the branches of one jet that trimming keeps.
pub fn plain_trim(branches: [Group], min_fraction: F64) -> List<Int> {
  px = branches.sum(branch => branch.momentum.px)
  py = branches.sum(branch => branch.momentum.py)
  jet_pt = F64(px).hypot(F64(py))
  hardest_pt = branches.map(pt_of).max() else panic("a jet has a particle")
  kept = branches.filter(branch => pt_of(branch) >= min(min_fraction * jet_pt, hardest_pt))
  kept.flat_map(branch => branch.members).sorted()
}

pub fn pt_of(group: Group) -> F64 {
  Momentum { px, py, .. } = group.momentum
  F64(i128(px) * px + i128(py) * py).sqrt()
}

pub fn plain_flaw(p: Momentum) -> Reason? {
  if (p.px, p.py) == (0, 0) { return :along_beam }
  if p.energy <= i128(p.pz).abs() { :no_rapidity } else { none }
}

pub fn memberships(groups: [Group]) -> List<List<Int>> {
  groups.map(group => group.members).sorted()
}

test "anti-kT lets a hard particle gather first, and kT pairs the soft ones" {
  particles = [particle(100.0, 0.0, 3.0), particle(1.0, 0.0, 3.35), particle(1.0, 0.0, 3.55)]
  expect memberships(plain_jets(particles, anti_kt, 0.4)) == [[0, 1], [2]]
  expect memberships(plain_jets(particles, kt, 0.4)) == [[0], [1, 2]]
}
