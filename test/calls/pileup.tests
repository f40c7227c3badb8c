// Pileup correction, as a caller sees it. Momenta are in keV, and are checked to 0.001 GeV.

import jets {
  CorrectedEvent, CorrectedJet, Momentum, RapidityLimit, Reason, TooLarge, cluster_corrected,
  trim_corrected,
}
import math { pi }
import ../../demo/collisions { gev, particle }
import ../helpers/accounting { has_each_once }
import ../helpers/generators { carpet, of, ring }

fn in_gev(value: F64) -> F64 { value / F64(gev) }
fn has_pt(momentum: Momentum, pt: F64) -> Bool { in_gev(momentum.pt()).is_near(pt, 0.001) }

fn has_parts(momentum: Momentum, parts: [F64; 4]) -> Bool {
  own = [momentum.px, momentum.py, momentum.pz, momentum.energy]
  [0, 1, 2, 3].all(at => in_gev(F64(own[at])).is_near(parts[at], 0.001))
}

fn reasons(event: CorrectedEvent) -> List<(Size, Reason)> {
  event.rejected.map(entry => (entry.particle, entry.reason))
}

fn probe_counts(found: [CorrectedJet]) -> List<Size> { found.map(jet => jet.probes.size) }

test "with no background, a jet across ±π has an area and keeps its momentum" {
  alone = particle(100.0, 0.0, pi)
  event = cluster_corrected([alone], 1.0)
  expect (event.pt_density, event.mass_density) == (0.0, 0.0)
  expect probe_counts(event.jets) == [196] and event.jets[0].area().is_near(0.5131, 0.00005)
  expect event.jets[0].corrected == alone
}

expect cluster_corrected([], 1.0)
  == CorrectedEvent { jets: [], rejected: [], near_ties: [], pt_density: 0.0, mass_density: 0.0 }

test "a limit is from 0.5 to 10" {
  expect RapidityLimit.of(each(0.4, 11.0, 0.4999, 10.0001, -1.0, F64.nan())) is none
  expect cluster_corrected([], each(0.5, 10.0)).jets.is_empty()
}

test "a harder jet takes the probes that both could reach" {
  event = cluster_corrected([particle(100.0, 0.0, 0.0), particle(10.0, 0.0, 0.6)], 1.0)
  expect probe_counts(event.jets) == [196, 164]
}

test "the limit cuts off particles and probes, but a flaw is the better reason" {
  down_the_beam = Momentum { px: 0, py: 0, pz: 5 * gev, energy: 5 * gev }
  particles = [particle(100.0, 0.9, 0.0), particle(30.0, 1.1, 0.0), down_the_beam]
  event = cluster_corrected(particles + [Momentum { ..down_the_beam, px: 1 }], 1.0)
  expect event.jets.map(jet => jet.raw.particles) == [[0]] and probe_counts(event.jets) == [130]
  expect reasons(event) == [(1, :beyond_limit), (2, :along_beam), (3, :no_rapidity)]
}

test "a particle that's exactly at the limit is beyond it" {
  edge = particle(5.0, each(-2.0, 2.0), 0.0)
  limit = edge.rapidity().abs()
  expect reasons(cluster_corrected([edge], limit)) == [(0, :beyond_limit)]
  expect cluster_corrected([edge], limit.nextafter(9.0)).jets.size == 1
}

test "particles beyond the limit don't count toward the density" {
  within = cluster_corrected(carpet(1.0), 1.0)
  expect in_gev(within.pt_density).to_fixed(3) == "3.820" and within.jets.size == 48

  event = cluster_corrected(carpet(1.0) + ring(100.0, -1.25) + ring(100.0, 1.25), 1.0)
  expect event.pt_density == within.pt_density and event.jets.size == 48
  expect event.rejected.map(entry => entry.particle) == List.filled_by(24, at => Size(48 + at))
  expect event.rejected.all(entry => entry.reason is :beyond_limit)
}

fn on_a_heavy_carpet() -> List<Momentum> {
  [particle(50.0, 0.0, pi, mass: 10.0)] + carpet(1.0, mass: 0.5)
}

test "a massive jet loses its share of both densities" {
  event = cluster_corrected(on_a_heavy_carpet(), 1.0, min_pt: F64(5 * gev))
  expect in_gev(event.pt_density).is_near(3.820, 0.001)
  expect in_gev(event.mass_density).is_near(0.451, 0.001)
  [jet] = event.jets else panic("there should be one jet")
  expect jet.raw.particles == [0, 13, 24, 25, 36] and jet.probes.size == 196
  expect has_parts(jet.raw.momentum(), [-53.864, 0.0, 0.0, 55.603])
  expect has_parts(jet.corrected, [-51.944, 0.0, 0.0, 53.367])
}

test "the threshold goes by corrected pt, and a jet that's exactly at it is kept" {
  event = cluster_corrected(on_a_heavy_carpet(), 1.0, min_pt: F64(53 * gev))
  expect event.jets.is_empty()
  expect [0, 13, 24, 25, 36].all(index => event.rejected[index].reason is :soft_jet)

  pt = cluster_corrected(on_a_heavy_carpet(), 1.0).jets[0].corrected.pt()
  expect cluster_corrected(on_a_heavy_carpet(), 1.0, min_pt: pt).jets.size == 1
}

test "jets are ordered by corrected pt, and one that's short of energy is made massless" {
  hard = [particle(50.0, 0.25, pi / 12.0), particle(49.9, 0.75, -7.0 * pi / 12.0)]
  event = cluster_corrected(hard + carpet(1.0), 1.0, min_pt: F64(5 * gev))
  [first, second] = event.jets else panic("there should be two jets")
  expect first.raw.particles == [1, 40] and second.raw.particles == [0, 32]
  expect probe_counts(event.jets) == [170, 196]
  expect has_pt(first.raw.momentum(), 50.9) and has_pt(first.corrected, 49.238)
  expect has_pt(second.raw.momentum(), 51.0) and has_pt(second.corrected, 49.080)
  expect has_parts(second.corrected, [47.408, 12.703, 12.398, 50.622])
  expect first.corrected.rapidity().is_near(0.75, 1e-6)
  expect second.corrected.rapidity().is_near(0.25, 1e-6)
}

test "a jet that's softer than its share is all pileup, whatever the threshold" {
  particles = [particle(0.5, -0.75, -11.0 * pi / 12.0)] + carpet(1.0)[1..]
  event = cluster_corrected(particles, 1.0, radius: 0.24, min_pt: each(0.0, 1000.0))
  expect reasons(event) == [(0, :all_pileup)] and event.jets.size == 47
  expect event.jets.all(jet => jet.probes.size == 72 and has_pt(jet.corrected, 0.285))
}

test "nothing is subtracted if the limit leaves most of the cells empty" {
  particles = [particle(50.0, 0.0, 0.0)]
    + List.filled_by(3000, at => particle(0.5, (F64(at) + 0.5) / 600.0 - 2.5, 2.4 * F64(at)))
  min_pt = F64(20 * gev)

  filled = cluster_corrected(particles, 2.5, min_pt: min_pt)
  expect in_gev(filled.pt_density).to_fixed(1) == "47.7"
  expect filled.jets.map(jet => in_gev(jet.corrected.pt()).to_fixed(1)) == ["50.2"]

  too_wide = cluster_corrected(particles, 6.0, min_pt: min_pt)
  expect (too_wide.pt_density, too_wide.mass_density) == (0.0, 0.0) and too_wide.jets.size == 49
  expect too_wide.jets.map(jet => jet.corrected)
    == jets.cluster(particles, min_pt: min_pt).jets.map(jet => jet.momentum())
}

test "only the particles within the limit can be too large" {
  huge = Momentum { px: 1, py: 0, pz: 0, energy: Int.max_value() }
  expect cluster_corrected([huge, huge], 1.0) fails TooLarge { particle: 1 }
  far = Momentum { ..huge, pz: Int.max_value() - 1 }
  expect reasons(cluster_corrected([far, huge], 1.0)) == [(0, :beyond_limit)]
}

// A carpet for a rapidity limit of 3.
fn wide_carpet() -> List<Momentum> {
  carpet(1.0)
    .flat_map(p => [-2.0, 0.0, 2.0].map(shift => particle(1.0, p.rapidity() + shift, p.azimuth())))
}

test "a jet is too large if making it massless is" {
  steep = Momentum { px: 1 << 62, py: 0, pz: 99, energy: 100 }
  expect cluster_corrected([steep], 3.0).jets[0].corrected == steep
  expect cluster_corrected(wide_carpet() + [steep], 3.0) fails TooLarge { particle: 144 }
}

test "a corrected jet has to fit even if it's then left out" {
  rings = List.filled_by(12, at => 0.5 * F64(at) - 2.75).flat_map(rapidity => ring(1.0, rapidity))
  event = cluster_corrected(rings, 3.0, min_pt: F64.infinity())
  expect event.jets.is_empty() and event.rejected.size == 144
  expect cluster_corrected(
    rings + [of(1 << 62, 0, 99, 100)],
    3.0,
    min_pt: F64.infinity(),
  ) fails TooLarge { particle: 144 }
}

fn two_prongs_on_a_carpet() -> CorrectedJet {
  prongs = [particle(60.0, 0.25, pi / 12.0, 5.0), particle(20.0, -0.25, pi / 12.0, 5.0)]
  event = cluster_corrected(prongs + carpet(8.0), 1.0, radius: 0.8, min_pt: F64(20 * gev))
  [jet] = event.jets else panic("there should be one jet")
  jet
}

test "corrected trimming removes the branches that only pileup made strong" {
  jet = two_prongs_on_a_carpet()
  expect jet.raw.particles.size == 9 and jet.probes.size == 766
  expect has_pt(jet.raw.momentum(), 131.713) and has_pt(jet.corrected, 75.180)

  trimmed = trim_corrected(jet)
  expect trimmed.kept.map(branch => branch.raw.particles) == [[0, 32], [1, 20]]
  expect trimmed.particles() == [0, 1, 20, 32] and probe_counts(trimmed.kept) == [100, 134]
  expect has_pt(trimmed.kept[0].corrected, 60.090) and has_pt(trimmed.kept[1].corrected, 17.398)
  expect probe_counts(trimmed.removed[..2]) == [90, 90]
  expect trimmed.removed[..2].all(branch => has_pt(branch.corrected, 0.948))
  expect probe_counts(trimmed.removed[2..]).sorted() == [112, 120, 120]
  expect trimmed.removed[2..].all(branch => branch.is_all_pileup())
  expect has_parts(trimmed.momentum, [74.848, 20.055, 11.693, 79.986])
  expect jets.trim(jet.raw).kept.size == 7
}

test "a branch's fraction is of the corrected jet, and the hardest stays whatever that is" {
  jet = two_prongs_on_a_carpet()
  fraction = trim_corrected(jet).kept[1].corrected.pt() / jet.corrected.pt()
  expect trim_corrected(jet, min_fraction: fraction).kept.size == 2
  expect trim_corrected(jet, min_fraction: fraction * (1.0 + 3e-15)).kept.size == 1
  expect probe_counts(trim_corrected(jet, min_fraction: 1.0).kept) == [100]
  expect trim_corrected(jet, min_fraction: 0.0).kept.size == 7
}

test "the hardest branch is the one that's hardest after correction" {
  prongs = [particle(50.0, 0.25, pi / 12.0), particle(49.9, 0.75, pi / 12.0)]
  var holed = carpet(1.0)
  _ = holed.remove(18)  // This leaves the first prong more probes.
  jet = cluster_corrected(prongs + holed, 1.0, radius: 0.72).jets[0]
  expect jets.trim(jet.raw, min_fraction: 1.0).particles() == [0, 31]
  expect trim_corrected(jet, min_fraction: 1.0).particles() == [1, 43]
}

// A jet of a hard particle, and a stray one that's softer than its share of the background.
fn core_and_stray() -> CorrectedJet {
  stray = Momentum { px: 960_000, py: 280_000, pz: 0, energy: gev }
  var particles: List<Momentum> = [particle(100.0, 0.0, 0.0), stray]
  for rapidity in [-0.75, -0.25, 0.25, 0.75] {
    for degrees in [-165.0, -135.0, -105.0, -75.0, 75.0, 105.0, 135.0, 165.0] {
      particles.push(particle(10.0, rapidity, degrees.to_radians()))
    }
  }

  [jet] = cluster_corrected(particles, 1.0, min_pt: F64(20 * gev)).jets
    else panic("there should be one jet")
  jet
}

test "trimming makes a jet harder if it removes a branch that's softer than its share" {
  jet = core_and_stray()
  expect jet.raw.particles == [0, 1] and jet.probes.size == 194
  expect in_gev(jet.corrected.pt()).to_fixed(1) == "81.9"

  trimmed = trim_corrected(jet)
  expect trimmed.particles() == [0] and probe_counts(trimmed.removed) == [52]
  expect trimmed.removed[0].is_all_pileup()
  expect in_gev(trimmed.momentum.pt()).to_fixed(1) == "86.0"
}

test "a branch that's all pileup can be trimmed again" {
  [branch] = trim_corrected(core_and_stray()).removed else panic("one branch should be removed")
  again = trim_corrected(branch)
  expect again.particles() == [1] and probe_counts(again.kept) == [52]
  expect again.removed.is_empty() and again.momentum == of(0, 0, 0, 0)
}

test "if every branch is all pileup, they tie for the hardest and leave no momentum" {
  // The jet goes all around the beam, so its share has no pt, but its branches' shares do.
  chessboard = List.filled_by(24, at => carpet(1.0)[2 * at + at / 6 % 2]) + [carpet(0.9)[1]]
  [jet] =
    cluster_corrected(chessboard, 1.0, radius: 10.0).jets else panic("there should be one jet")
  trimmed = trim_corrected(jet)
  expect trimmed.kept.size == 25 and trimmed.kept.all(branch => branch.is_all_pileup())
  expect trimmed.momentum == Momentum { px: 0, py: 0, pz: 0, energy: 0 }
}

test "trimming fails if a branch is too large, or only their sum is" {
  // Each of the two has far more pt than energy, and once it's massless has 7 times as much energy
  // as pt. Much of their pt cancels in the jet.
  (pt, culprit) = each((1 << 61, 144), ((1 << 60) + (1 << 50), 145))
  east = Momentum { px: pt, py: 0, pz: 99, energy: 100 }
  west = Momentum { ..east, px: -(1 << 60) }
  [jet] = cluster_corrected(wide_carpet() + [east, west], 3.0, radius: 10.0).jets
    else panic("there should be one jet")
  expect trim_corrected(jet) fails TooLarge { particle: culprit }
}

test "a share may have more energy than an Int holds" {
  // The jet takes in the whole band, whose ends carry thousands of times more energy than pt.
  rows = List.filled_by(21 * 12, at => {
    place = particle(1.0, 0.5 * F64(at / 12) - 5.25, pi * (F64(at % 12) - 5.5) / 6.0)
    Momentum { ..place, px: place.px << 30, py: place.py << 30 }
  })

  [jet] = cluster_corrected(rows + [particle(1e9, 0.0, 0.0)], 10.0, radius: 100.0).jets
    else panic("there should be one jet")
  expect jet.probes.size == 48_000 and jet.corrected.has_rapidity()
  expect jet.corrected.pt().is_near(1e15, 1e6) and F64(jet.corrected.energy).is_near(1e15, 1e6)
}

test "any momenta, with any radius and limit, are accounted for or too large" (
  particles: List<Momentum>,
  limit: RapidityLimit,
  radius: jets.Radius,
  min_pt: jets.Threshold,
) {
  event = cluster_corrected(particles, limit, radius, min_pt) catch _ {
    // Making a jet massless multiplies its pt by cosh 10 at most.
    most = Int.max_value() / particles.size / 100_000
    expect particles.any(p => [p.px, p.py, p.energy].any(part => i128(part).abs() > most))
    return
  }

  seen = event.jets.flat_map(jet => jet.raw.particles) + event.rejected.map(entry => entry.particle)
  expect has_each_once(seen, particles.size)
  expect event.jets.all(jet => jet.corrected.has_rapidity() and jet.corrected.pt() >= min_pt)
}
