// Compares whole calls of pileup correction with the plain version, on generated events.

import jets { CorrectedEvent, CorrectedJet, Momentum, Reason, cluster_corrected, trim_corrected }
import random
import ../../core/pileup/background { Background }
import ../../core/pileup/band { Band }
import ../../demo/collisions { gev }
import ../helpers/generators { scattered }
import ../plain/plain { plain_flaw }
import ../plain/plain_pileup {
  expect_plain_correction, plain_densities, plain_nearest, plain_owners, plain_patch_area,
  plain_rapidity, plain_share,
}

fn indexes_where(count: Size, holds: fn(Size) -> Bool) -> List<Size> {
  List.filled_by(count, at => Size(at)).filter(holds)
}

fn plain_screen(p: Momentum, limit: F64) -> Reason? {
  if plain_flaw(p) is some(flaw) { return flaw }
  if plain_rapidity(p).abs() < limit { none } else { :beyond_limit }
}

// A part that's all but halfway between two units could be rounded either way. So this returns the
// package's share, once it has seen that it's a rounding of the plain version's.
fn rounded_share(probes: [Size], limit: F64, event: CorrectedEvent) -> Momentum {
  CorrectedEvent { pt_density, mass_density, .. } = event
  share = Background { band: Band(limit), pt_density, mass_density }.share_of(probes)
  exact = plain_share(probes, limit, pt_density, mass_density)
  for at, part in [share.px, share.py, share.pz, share.energy] {
    expect F64(part).is_near(exact[at], 0.501)
  }

  share
}

fn expect_plain_jet(jet: CorrectedJet, probes: [Size], limit: F64, event: CorrectedEvent) {
  expect jet.probes == probes
  expect jet.area().is_near(F64(probes.size) * plain_patch_area(limit), 1e-12)
  expect_plain_correction(jet.corrected, jet.raw.momentum(), rounded_share(probes, limit, event))
}

fn are_hardest_first(found: [CorrectedJet]) -> Bool {
  found.map(jet => jet.corrected.pt().bits()).reversed().is_sorted()
}

test "corrected events match the plain version's" (seed: u32) {
  set_time_limit(120s)
  var rng = random.new(seed)
  (limit, radius) = (0.5 + 0.1 * F64(rng.below(2)), 0.05 + 4.0 * rng.float().powi(3))
  min_pt = F64(gev * rng.below(3))
  var particles = scattered(edit rng, rng.between(20, 70), limit + 0.1, 30.0)
  particles.insert(rng.below(20), Momentum { px: rng.below(2), py: 0, pz: 5, energy: 5 })
  event = cluster_corrected(particles, limit, radius, min_pt)

  var reasons = particles.map(p => plain_screen(p, limit))
  within = indexes_where(particles.size, at => reasons[at] is none)
  momenta = within.map(index => particles[index])
  (pt_density, mass_density) = plain_densities(momenta, limit)
  expect event.pt_density.is_near(pt_density, 1e-5)
  expect event.mass_density.is_near(mass_density, 1e-5)

  owners = plain_owners(momenta, limit, radius)
  var kept = 0
  for group in plain.plain_jets(momenta, plain.anti_kt, radius) {
    members = group.members.map(at => within[at])
    probes = indexes_where(owners.size, probe => owners[probe] == group.members[0])
    (raw, share) = (group.momentum, rounded_share(probes, limit, event))
    if share.energy > 0 and share.pt() >= raw.pt() {
      for index in members { reasons[index] = :all_pileup }
    } else if F64(raw.px - share.px).hypot(F64(raw.py - share.py)) < min_pt {
      for index in members { reasons[index] = :soft_jet }
    } else {
      jet = event.jets.first_where(jet => jet.raw.particles == members) else panic("a jet is lost")
      expect jet.raw.momentum() == raw and jet.corrected.has_rapidity()
      expect_plain_jet(jet, probes, limit, event)
      kept += 1
    }
  }

  expect event.jets.size == kept and are_hardest_first(event.jets)
  expect event.rejected.map(entry => entry.particle)
    == indexes_where(particles.size, at => reasons[at] is not none)
  expect event.rejected.all(entry => reasons[entry.particle] == entry.reason)
}

test "corrected trimming matches the plain version's" (seed: u32) {
  set_time_limit(120s)
  var rng = random.new(seed)
  limit = 0.5 + 0.5 * rng.float()
  (radius, min_fraction) = (0.05 + 0.4 * rng.float(), 0.3 * rng.float())
  particles = scattered(edit rng, rng.below(150), limit + 0.1, 100.0)
  event = cluster_corrected(particles, limit, 0.3 + 2.0 * rng.float().powi(2))
  for jet in event.jets {
    (trimmed, usual) = (trim_corrected(jet, radius, min_fraction), jets.trim(jet.raw, radius, 0.0))
    branches = trimmed.kept + trimmed.removed
    expect branches.size == usual.kept.size and trimmed.near_ties == usual.near_ties
    expect usual.kept.all(raw => branches.any(branch => branch.raw == raw))

    nearest = plain_nearest(particles, jet.raw.particles, jet.probes, limit)
    for branch in branches {
      own = indexes_where(nearest.size, at => branch.raw.particles.has(nearest[at]))
      expect_plain_jet(branch, own.map(at => jet.probes[at]), limit, event)
    }

    least = min(min_fraction * jet.corrected.pt(), branches[0].corrected.pt())
    expect are_hardest_first(branches)
    expect trimmed.kept.size == branches.count(branch => branch.corrected.pt() >= least)
    expect trimmed.momentum == Momentum.total(trimmed.kept.map(branch => branch.corrected))
  }
}

test "trees and near ties are those of plain clustering, with the caller's indexes" (seed: u32) {
  var rng = random.new(seed)
  particles = generators.lattice(edit rng, rng.between(1, 60), jitter: 0.0)
  radius = 0.1 * F64(rng.between(2, 8))
  event = cluster_corrected(particles, 0.9, radius)

  // Plain clustering leaves out a particle that's at rest, without renumbering the others.
  at_rest = Momentum { px: 0, py: 0, pz: 0, energy: 1 }
  usual = jets.cluster(particles.map(p => if p.rapidity() < 0.9 { p } else { at_rest }), radius)
  expect event.near_ties == usual.near_ties and event.jets.size == usual.jets.size
  expect event.jets.all(jet => usual.jets.has(jet.raw))
}
