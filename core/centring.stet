// Moves a jet to rapidity 0 and azimuth 0. Only its particles are moved and rounded. The merges are
// then made again, so that each is still an exact sum.

import ./event { too_large }
import ./frame { Frame }
import ./jet { Draft, Jet }
import ./momentum { Momentum }

pub fn centre(whole: Jet) -> Jet {
  frame = Frame(whole.momentum())
  count = whole.particles.size
  momenta = whole.tree[..count].map(leaf => frame.moved(leaf.momentum) else fail too_large(whole))
  if not every_sum_fits(momenta) { fail too_large(whole) }

  var draft = Draft.with_room(count)
  for at, particle in whole.particles { _ = draft.add_particle(particle, momenta[at]) }
  for node in whole.tree[count..] {
    :merge(harder, softer) = node.origin else panic("a tree's particles come first")
    _ = draft.add_merge(harder, softer)
  }

  draft.finish()
}

// Trimming adds the particles up in other groups than the tree does, so any group has to fit. Their
// energies bound their pz.
fn every_sum_fits(momenta: [Momentum]) -> Bool {
  extremes_fit(momenta, p => p.px)
    and extremes_fit(momenta, p => p.py)
    and extremes_fit(momenta, p => p.energy)
}

fn extremes_fit(momenta: [Momentum], part: pure fn(Momentum) -> Int) -> Bool {
  momenta.sum(p => i128(max(part(p), 0))) <= Int.max_value()
    and momenta.sum(p => i128(min(part(p), 0))) >= Int.min_value()
}
