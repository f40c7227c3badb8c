// Trims a jet that's been corrected for pileup, by its branches' corrected momenta.

import ../direction { Direction }
import ../event { too_large }
import ../jet { Jet }
import ../momentum { Momentum, Part, part_of }
import ../steps { NearTie, Radius }
import ../trimming { Fraction, branches_of, split_off_weak }
import ./band { Band, Probe }
import ./corrected_jet { Anchor, CorrectedJet, correct_all }

// Like a Trimmed, but `momentum` is the sum of the kept branches' corrected momenta, and the branch
// that's hardest after correction is first.
pub data CorrectedTrimmed {
  momentum: Momentum,
  kept: List<CorrectedJet>,
  removed: List<CorrectedJet>,
  near_ties: List<NearTie>,
}

// The indexes of the particles that were kept, in rising order.
pub fn CorrectedTrimmed.particles(self) -> List<Size> {
  @kept.flat_map(branch => branch.raw.particles).sorted()
}

pub fn trim(whole: CorrectedJet, radius: Radius, min_fraction: Fraction) -> CorrectedTrimmed {
  (raw, near_ties) = branches_of(whole.raw, radius)
  anchors = nearest_particles(whole.raw, whole.probes, whole.background.band)
  (kept, removed) = split_off_weak(
    correct_all(raw, anchors, whole.background),
    branch => branch.corrected,
    whole.corrected.pt(),
    min_fraction,
  )

  momentum = corrected_total(kept) else fail too_large(whole.raw)
  CorrectedTrimmed { momentum, kept, removed, near_ties }
}

// Returns none if the total doesn't fit, whatever the sums on the way to it do.
fn corrected_total(branches: [CorrectedJet]) -> Momentum? {
  claim if result is some(total) {
    every part: Part {
      part_of(total, part) == branches.sum(branch => part_of(branch.corrected, part))
    }
  }

  Momentum {
    px: try Int.of(branches.sum(branch => i128(branch.corrected.px))),
    py: try Int.of(branches.sum(branch => i128(branch.corrected.py))),
    pz: try Int.of(branches.sum(branch => i128(branch.corrected.pz))),
    energy: try Int.of(branches.sum(branch => i128(branch.corrected.energy))),
  }
}

type Leaf { particle: Size, direction: Direction }

fn nearest_particles(jet: Jet, probes: [Probe], band: Band) -> List<Anchor> {
  claim every probe: Int {
    result.count(anchor => anchor.probe == probe) == probes.count(each => each == probe)
  }

  nodes = jet.particle_nodes()
  var leaves = List.filled_by(nodes.size, at => Leaf {
    particle: jet.particles[at],
    direction: Direction(nodes[at].momentum),
  })

  leaves.sort_by(leaf => leaf.direction.rapidity)
  probes.map(probe => Anchor { probe, particle: nearest(leaves, band.direction_of(probe)) })
}

// The leaves are in order of rapidity. This looks each way along the beam, until that alone puts a
// leaf further off than the nearest so far.
fn nearest(leaves: [Leaf], to: Direction) -> Size {
  var particle = leaves[0].particle, least = F64.infinity()
  start = leaves.partition_point(leaf => leaf.direction.rapidity < to.rapidity)
  for step in [1, -1] {
    var at = if step == 1 { start } else { start - 1 }
    while leaves.get(at) is some(leaf) and (leaf.direction.rapidity - to.rapidity).abs() < least {
      separation = leaf.direction.separation(to)
      if separation < least { (particle, least) = (leaf.particle, separation) }
      at += step
    }
  }

  particle
}
