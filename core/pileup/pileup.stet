// Clusters an event as usual, and then corrects its jets for pileup and chooses among them.

import ../event { Event }
import ../jet { are_among }
import ../momentum { Momentum }
import ../rejection { Reason, Rejected, Threshold, rejections }
import ../search
import ../steps { NearTie, Radius }
import ./areas
import ./background { Background }
import ./band { Band }
import ./corrected_jet {
  Anchor, CorrectedJet, are_in_corrected_order, correct_all, particle_appearances,
  probe_appearances,
}

// Like an Event, but the jet that's hardest after correction is first. The densities are in the
// particles' unit, for each unit of area.
pub data CorrectedEvent {
  jets: List<CorrectedJet>,
  rejected: List<Rejected>,
  near_ties: List<NearTie>,
  pt_density: F64,
  mass_density: F64,
}

// Clusters the caller's particles that are in the band, which have these indexes and momenta. The
// rejected ones are in no particular order.
pub fn gather(
  indexes: [Size],
  momenta: [Momentum],
  band: Band,
  radius: Radius,
  min_pt: Threshold,
) -> CorrectedEvent {
  spec usual = event.gather(indexes, momenta, :anti_kt, radius, 0.0)

  require indexes.size == momenta.size
  claim if succeeds {
    every index: Int {
      particle_appearances(result.jets, index) + rejections(result.rejected, index)
        == indexes.count(each => each == index)
    }
  }

  claim if succeeds {
    every probe: Int { probe_appearances(result.jets, probe) <= 1 }
  }

  claim if succeeds {
    result.near_ties == usual.near_ties and every jet in result.jets { usual.jets.has(jet.raw) }
  }

  claim if succeeds {
    are_in_corrected_order(result.jets) and every jet in result.jets {
      jet.corrected.has_rapidity() and jet.corrected.pt() >= min_pt
    }
  }

  claim if succeeds {
    every entry in result.rejected {
      entry.reason is :all_pileup or (entry.reason is :soft_jet and min_pt > 0.0)
    }
  }

  claim if succeeds {
    every entry in result.rejected { indexes.has(entry.particle) }
  }

  claim if succeeds {
    every jet in result.jets { are_among(jet.raw.particles, jet.raw.tree, indexes, momenta) }
  }

  found = search.findings(momenta, :anti_kt, radius)

  // No jet can be left out yet, since correction can make one harder.
  Event { jets: raw, near_ties, .. } = event.event_of(indexes, momenta, found, 0.0)
  background = Background.of(momenta, band)
  anchors = anchors_of(areas.gatherers(momenta, found.outcome.merges, radius, band), indexes)
  (jets, rejected) = select(correct_all(raw, anchors, background), min_pt)
  Background { pt_density, mass_density, .. } = background
  CorrectedEvent { jets, rejected, near_ties, pt_density, mass_density }
}

fn anchors_of(gatherers: [u32?], indexes: [Size]) -> List<Anchor> {
  claim every probe: Int { result.count(anchor => anchor.probe == probe) <= 1 }

  var anchors = List<Anchor>()
  for probe, gatherer in gatherers {
    invariant every other: Int {
      anchors.count(anchor => anchor.probe == other) <= Int(other < probe)
    }

    if gatherer is some(at) { anchors.push(Anchor { probe, particle: indexes[at] }) }
  }

  anchors
}

// Returns the jets to keep, and the rejections of the others' particles.
fn select(take all: List<CorrectedJet>, min_pt: Threshold) -> (List<CorrectedJet>, List<Rejected>) {
  claim identical(result.0, (old all).filter(jet => reason_to_reject(jet, min_pt) is none))
  claim every index: Int {
    particle_appearances(result.0, index) + rejections(result.1, index)
      == particle_appearances(old all, index)
  }

  claim every probe: Int {
    probe_appearances(result.0, probe) <= probe_appearances(old all, probe)
  }

  claim every entry in result.1 {
    any jet in old all {
      jet.raw.particles.has(entry.particle) and reason_to_reject(jet, min_pt) == entry.reason
    }
  }

  claim if are_in_corrected_order(old all) { are_in_corrected_order(result.0) }

  var kept = List<CorrectedJet>(), rejected = List<Rejected>()
  for jet in take all {
    match reason_to_reject(jet, min_pt) {
      some(reason) =>
        rejected.append(jet.raw.particles.map(particle => Rejected { particle, reason }))
      none => kept.push(jet)
    }
  }

  (kept, rejected)
}

fn reason_to_reject(jet: CorrectedJet, min_pt: Threshold) -> Reason? {
  claim (result is none) == (jet.corrected.has_rapidity() and jet.corrected.pt() >= min_pt)

  if jet.is_all_pileup() { return :all_pileup }
  if jet.corrected.pt() < min_pt { :soft_jet } else { none }
}
