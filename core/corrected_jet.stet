// Jets and branches that have an area, and a momentum with their share of the pileup taken out.

import ./background { Background }
import ./band { Probe }
import ./correction
import ./event { TooLarge }
import ./jet { Jet }
import ./momentum { Momentum }

// `raw` has the particles, the tree and the raw momentum. The probes are in rising order.
pub type CorrectedJet {
  pub readonly raw: Jet,
  pub readonly corrected: Momentum,
  pub readonly probes: List<Probe>,
  internal readonly background: Background,
}

fn CorrectedJet.new(
  take raw: Jet,
  take probes: List<Probe>,
  background: Background,
) -> CorrectedJet {
  corrected =
    correction.corrected(raw.momentum(), background.share_of(probes)) else fail too_large(raw)
  CorrectedJet { raw, corrected, probes, background }
}

pub fn too_large(raw: Jet) -> TooLarge {
  TooLarge { particle: raw.particles.last() else panic("a jet has a particle") }
}

pub fn CorrectedJet.area(self) -> F64 { F64(@probes.size) * @background.band.patch_area() }
pub fn CorrectedJet.is_all_pileup(self) -> Bool { @corrected == correction.zero }

// A probe, and a particle of the jet that it belongs to.
pub data Anchor { probe: Probe, particle: Size }

// Gives each jet its probes and corrects it. The hardest after correction comes first.
pub fn correct_all(
  take jets: List<Jet>,
  anchors: [Anchor],
  background: Background,
) -> List<CorrectedJet> {
  var probes = probes_by_jet(jets, anchors), corrected = List<CorrectedJet>()
  for at, raw in take jets { corrected.push(CorrectedJet(raw, probes[at], background)) }
  corrected.sort_by(jet => -jet.corrected.pt())
  corrected
}

fn probes_by_jet(jets: [Jet], anchors: [Anchor]) -> List<List<Probe>> {
  var jet_by_particle = Map<Size, Size>()
  for at, jet in jets {
    for particle in jet.particles { jet_by_particle[particle] = at }
  }

  var probes = List.filled(jets.size, List<Probe>())
  for anchor in anchors {
    at = jet_by_particle.get(anchor.particle) else panic("every particle is in a jet")
    probes[at].push(anchor.probe)
  }

  probes
}
