// Decides which of the caller's particles can be clustered, and whether their sums fit in Ints.

import ./event { TooLarge }
import ./momentum { Momentum }
import ./pileup/band { RapidityLimit }
import ./rejection { Reason, Rejected, rejections }

pub spec fn has_direction(p: Momentum) -> Bool {
  (p.px != 0 or p.py != 0) and p.energy > max(p.pz, -p.pz)
}

pub spec fn why_no_direction(p: Momentum) -> Reason? {
  if has_direction(p) { return none }
  if p.px == 0 and p.py == 0 { :along_beam } else { :no_rapidity }
}

pub spec fn is_within(particles: [Momentum], index: Int, limit: F64) -> Bool {
  0 <= index < particles.size
    and has_direction(particles[index])
    and particles[index].rapidity().abs() < limit
}

pub spec fn largest_part(p: Momentum) -> Int {
  max(p.energy, max(max(p.px, -p.px), max(p.py, -p.py)))
}

// Screens the particles, and fails if those that it accepts are too large.
pub fn admit(particles: [Momentum]) -> (List<Size>, List<Rejected>) fails TooLarge {
  claim if succeeds { result == screen(particles) }
  claim fails
    == (screen(particles).0.map(index => particles[index]).sum(largest_part) > Int.max_value())

  // Nearly every event is ordinary, and vector code shows that far sooner.
  if are_ordinary(particles) {
    // Screening would accept every particle, in order.
    prove screen(particles).0 == List.filled_by(particles.size, at => Size(at))
    prove screen(particles).0.map(index => particles[index]) == particles
    return (List.filled_by(particles.size, at => Size(at)), [])
  }

  (accepted, flawed) = screen(particles)
  check_sums_fit(particles, accepted)
  (accepted, flawed)
}

// A quick test, which is only true if no particle has a flaw and no sum of them could be too large.
simd fn are_ordinary(particles: [Momentum]) -> Bool {
  claim never panics
  claim if result { particles.all(particle => flaw(particle) is none) }
  claim if result { particles.sum(largest_part) <= Int.max_value() }

  var largest = u64(0), flaws = 0
  for at, particle in particles {
    invariant particles[..at].sum(largest_part) <= at * largest

    across = max(magnitude(particle.px), magnitude(particle.py))
    energy = u64(max(particle.energy, 0))
    flaws |= Int((across == 0) | (energy <= magnitude(particle.pz)))
    largest = max(largest, max(across, energy))
  }

  flaws == 0 and i128(largest) * particles.size <= Int.max_value()
}

inline fn magnitude(part: Int) -> u64 { u64.wrap(max(part, 0 -% part)) }

// Returns the indexes of the particles that can be clustered, and the rejections of the rest.
pub fn screen(particles: [Momentum]) -> (List<Size>, List<Rejected>) {
  claim never panics
  claim every index: Int {
    result.0.count(each => each == index) + rejections(result.1, index)
      == Int(0 <= index < particles.size)
  }

  claim every index in result.0 { index < particles.size and has_direction(particles[index]) }
  claim every entry in result.1 {
    entry.particle < particles.size and flaw(particles[entry.particle]) == entry.reason
  }

  claim if result.1.is_empty() {
    result.0.size == particles.size and every at, index in result.0 { index == at }
  }

  var accepted = List<Size>(), rejected = List<Rejected>()
  for index, particle in particles {
    match flaw(particle) {
      some(reason) => rejected.push(Rejected { particle: index, reason })
      none => accepted.push(index)
    }
  }

  (accepted, rejected)
}

// Like `screen`, but it also rejects the particles that are beyond the limit.
pub fn screen_within(particles: [Momentum], limit: RapidityLimit) -> (List<Size>, List<Rejected>) {
  claim every index: Int {
    result.0.count(each => each == index) + rejections(result.1, index)
      == Int(0 <= index < particles.size)
  }

  claim every index in result.0 { is_within(particles, index, limit) }
  claim every entry in result.1 {
    entry.particle < particles.size
      and if has_direction(particles[entry.particle]) {
        entry.reason is :beyond_limit and not (particles[entry.particle].rapidity().abs() < limit)
      } else {
        entry.reason == why_no_direction(particles[entry.particle])
      }
  }

  var (directed, rejected) = screen(particles)
  var accepted = List<Size>()
  for at, index in directed {
    invariant every other: Int {
      accepted.count(each => each == other)
          + rejections(rejected, other)
          + directed[at..].count(each => each == other)
        == Int(0 <= other < particles.size)
    }

    if particles[index].rapidity().abs() < limit {
      accepted.push(index)
    } else {
      rejected.push(Rejected { particle: index, reason: :beyond_limit })
    }
  }

  (accepted, rejected)
}

// Says why a particle has no direction to cluster by. Its mass isn't checked, since rounding leaves
// many massless particles with a little less energy than momentum.
fn flaw(particle: Momentum) -> Reason? {
  claim (result is none) == has_direction(particle)
  claim result == why_no_direction(particle)

  if particle.px == 0 and particle.py == 0 { return :along_beam }
  if particle.has_rapidity() { none } else { :no_rapidity }
}

// Bounds every sum of these particles, since trimming adds them up in other groups than clustering.
pub fn check_sums_fit(particles: [Momentum], accepted: [Size]) {
  proved require every index in accepted { index < particles.size }
  claim never panics
  claim fails == (accepted.sum(index => largest_part(particles[index])) > Int.max_value())

  var total: i128 = 0
  for at, index in accepted {
    invariant total <= Int.max_value()
      and total == accepted[..at].sum(each => largest_part(particles[each]))

    particle = particles[index]
    total += max(i128(particle.energy), max(i128(particle.px).abs(), i128(particle.py).abs()))
    if total > Int.max_value() { fail TooLarge { particle: index } }
  }
}
