// Jets and branches that have an area, and a momentum with their share of the pileup taken out.

import ../event { too_large }
import ../jet { Jet, appearances }
import ../momentum { Momentum, zero }
import ./background { Background }
import ./band { Probe }
import ./correction

// `raw` has the particles, the tree and the raw momentum. The probes are in rising order.
pub type CorrectedJet {
  pub readonly raw: Jet,
  pub readonly corrected: Momentum,
  pub readonly probes: List<Probe>,
  internal readonly background: Background,
}
  claim correction.corrected(@raw.momentum(), @background.share_of(@probes)) == some(@corrected)
  claim @corrected == zero or @corrected.has_rapidity()

// How many times a particle is listed in these jets.
pub spec fn particle_appearances(jets: [CorrectedJet], index: Int) -> Int {
  jets.sum(jet => jet.raw.particles.count(each => each == index))
}

// How many times a probe is listed in these jets.
pub spec fn probe_appearances(jets: [CorrectedJet], probe: Int) -> Int {
  jets.sum(jet => jet.probes.count(each => each == probe))
}

pub spec fn are_in_corrected_order(jets: [CorrectedJet]) -> Bool {
  every at, jet in jets {
    every earlier in 0..at { jets[earlier].corrected.pt() >= jet.corrected.pt() }
  }
}

fn CorrectedJet.new(
  take raw: Jet,
  take probes: List<Probe>,
  background: Background,
) -> CorrectedJet {
  claim if succeeds {
    identical(result.raw, old raw) and result.probes == old probes
  }

  corrected =
    correction.corrected(raw.momentum(), background.share_of(probes)) else fail too_large(raw)
  CorrectedJet { raw, corrected, probes, background }
}

pub fn CorrectedJet.area(self) -> F64 { F64(@probes.size) * @background.band.patch_area() }
pub fn CorrectedJet.is_all_pileup(self) -> Bool { @corrected == zero }

// A probe, and a particle of the jet that it belongs to.
pub data Anchor { probe: Probe, particle: Size }

// Gives each jet its probes and corrects it. The hardest after correction comes first.
pub fn correct_all(
  take jets: List<Jet>,
  anchors: [Anchor],
  background: Background,
) -> List<CorrectedJet> {
  claim if succeeds { is_permutation(result.map(jet => jet.raw), old jets) }
  claim if succeeds {
    every index: Int {
      particle_appearances(result, index) == appearances(old jets, index)
    }
  }

  claim if succeeds {
    every probe: Int {
      probe_appearances(result, probe) == anchors.count(anchor => anchor.probe == probe)
    }
  }

  claim if succeeds { are_in_corrected_order(result) }

  var probes = probes_by_jet(jets, anchors), corrected = List<CorrectedJet>()
  for at, raw in take jets {
    // An importer's search doesn't find the proof without this.
    invariant every probe: Int {
      probe_appearances(corrected, probe)
        == probes[..at].sum(own => own.count(each => each == probe))
    }

    corrected.push(CorrectedJet(raw, probes[at], background))
  }

  sort_by_corrected_pt(edit corrected)
  corrected
}

// The order is quick to prove here, and too slow for an importer's search inside `correct_all`.
fn sort_by_corrected_pt(edit jets: List<CorrectedJet>) {
  claim is_permutation(jets, old jets)
  claim are_in_corrected_order(jets)

  jets.sort_by(jet => -jet.corrected.pt())
}

fn probes_by_jet(jets: [Jet], anchors: [Anchor]) -> List<List<Probe>> {
  claim result.size == jets.size
  claim every probe: Int {
    result.sum(own => own.count(each => each == probe))
      == anchors.count(anchor => anchor.probe == probe)
  }

  var jet_by_particle = Map<Size, Size>()
  for at, jet in jets {
    for particle in jet.particles { jet_by_particle[particle] = at }
  }

  var probes = List.filled(jets.size, List<Probe>())
  for anchor in anchors {
    at = jet_by_particle.get(anchor.particle) else panic("every particle is in a jet")
    probes[at].push(anchor.probe)
  }

  probes
}
