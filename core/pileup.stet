// Clusters an event as usual, and then corrects its jets for pileup and chooses among them.

import ./areas
import ./assembly { Reason, Rejected, Threshold }
import ./background { Background }
import ./band { Band }
import ./clustering { NearTie, Radius }
import ./corrected_jet { Anchor, CorrectedJet, correct_all }
import ./event { Event }
import ./momentum { Momentum }

// Like an Event, but the jet that's hardest after correction is first. The densities are in the
// particles' unit, for each unit of area.
pub data CorrectedEvent {
  jets: List<CorrectedJet>,
  rejected: List<Rejected>,
  near_ties: List<NearTie>,
  pt_density: F64,
  mass_density: F64,
}

// Clusters the caller's particles that are in the band, which have these indexes and momenta. The
// rejected ones are in no particular order.
pub fn gather(
  indexes: [Size],
  momenta: [Momentum],
  band: Band,
  radius: Radius,
  min_pt: Threshold,
) -> CorrectedEvent {
  require indexes.size == momenta.size

  // No jet can be left out yet, since correction can make one harder.
  (Event { jets: raw, near_ties, .. }, found) =
    event.gather(indexes, momenta, :anti_kt, radius, 0.0)
  background = Background.of(momenta, band)
  anchors = anchors_of(areas.gatherers(momenta, found.merges, radius, band), indexes)
  (jets, rejected) = select(correct_all(raw, anchors, background), min_pt)
  Background { pt_density, mass_density, .. } = background
  CorrectedEvent { jets, rejected, near_ties, pt_density, mass_density }
}

fn anchors_of(gatherers: [u32?], indexes: [Size]) -> List<Anchor> {
  var anchors = List<Anchor>()
  for probe, gatherer in gatherers {
    if gatherer is some(at) { anchors.push(Anchor { probe, particle: indexes[at] }) }
  }

  anchors
}

// Returns the jets to keep, and the rejections of the others' particles.
fn select(take all: List<CorrectedJet>, min_pt: Threshold) -> (List<CorrectedJet>, List<Rejected>) {
  var kept = List<CorrectedJet>(), rejected = List<Rejected>()
  for jet in take all {
    match reason_to_reject(jet, min_pt) {
      some(reason) =>
        rejected.append(jet.raw.particles.map(particle => Rejected { particle, reason }))
      none => kept.push(jet)
    }
  }

  (kept, rejected)
}

fn reason_to_reject(jet: CorrectedJet, min_pt: Threshold) -> Reason? {
  if jet.is_all_pileup() { return :all_pileup }
  if jet.corrected.pt() < min_pt { :soft_jet } else { none }
}
