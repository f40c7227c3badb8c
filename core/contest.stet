// Compares steps in F64, and decides what a near tie is. The careful search makes every decision
// this way, and the quick search only its close calls.

// How far a separation, or the radius, is taken to be uncertain. The rounding of F64 comes to less
// than a tenth of this, even between the two ends of the beam.
pub const uncertainty = 1e-12

// A partner, and the range that its distance is in.
pub data Candidate { partner: u32, at_least: F64, at_most: F64 }

pub fn Candidate.new(partner: u32, separation: F64, weight: F64) -> Candidate {
  Candidate {
    partner,
    at_least: max(separation - uncertainty, 0.0) * weight,
    at_most: (separation + uncertainty) * weight,
  }
}

pub data Contest { best: Candidate, second: Candidate? = none }

pub fn Contest.enter(edit self, candidate: Candidate) {
  if candidate.at_least < @best.at_least {
    @second = replace(edit @best, candidate)
  } else if candidate.at_least < (@second?.at_least else F64.infinity()) {
    @second = candidate
  }
}

// The second best partner, if it's in a near tie with the best.
pub fn Contest.rival(self) -> u32? {
  if @second is some(second) and second.at_least <= @best.at_most { second.partner } else { none }
}
