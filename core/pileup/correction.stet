// Takes a jet's share of the background out of its momentum.

import ../momentum { Momentum, transverse_mass, zero }

// Returns none if the corrected momentum doesn't fit in Ints. It's zero for a jet that's all
// pileup.
pub fn corrected(raw: Momentum, share: Momentum) -> Momentum? {
  spec px = raw.px - share.px
  spec py = raw.py - share.py
  spec pz = raw.pz - share.pz
  spec energy = raw.energy - share.energy
  spec is_covered =
    share != zero and share.px * share.px + share.py * share.py >= raw.px * raw.px + raw.py * raw.py
  spec is_physical = energy >= 0 and energy * energy >= px * px + py * py + pz * pz

  require raw.has_rapidity(), share.energy >= 0
  claim if share == zero { result == raw }
  claim (result == zero) == is_covered
  claim if not is_covered and is_physical {
    result is some(left) and left.pz == pz and left.energy == energy
  }

  claim if result is some(left) and not is_covered {
    left.px == px and left.py == py and left.has_rapidity()
  }

  if share == zero { return raw }
  if square(share.px) - square(raw.px) >= square(raw.py) - square(share.py) { return zero }

  proof energy_bounds_each_part(px, py, pz, energy)
  (left_px, left_py) = (try raw.px.checked_sub(share.px), try raw.py.checked_sub(share.py))
  if raw.pz.checked_sub(share.pz) is some(left_pz) {
    left = Momentum { px: left_px, py: left_py, pz: left_pz, energy: raw.energy - share.energy }
    if has_energy_for_its_momentum(left) { return left }
  }

  massless(left_px, left_py, raw)
}

proof fn energy_bounds_each_part(px: Int, py: Int, pz: Int, energy: Int) {
  claim if energy >= 0 and energy * energy >= px * px + py * py + pz * pz {
    -energy <= px <= energy and -energy <= py <= energy and -energy <= pz <= energy
  }
}

fn square(part: Int) -> i128 { i128(part) * part }

fn has_energy_for_its_momentum(p: Momentum) -> Bool {
  p.energy >= 0 and square(p.energy) - square(p.px) - square(p.py) >= square(p.pz)
}

// A momentum with no mass, at the rapidity of `model`.
fn massless(px: Int, py: Int, model: Momentum) -> Momentum? {
  require model.has_rapidity()
  claim if result is some(made) { made.px == px and made.py == py and made.has_rapidity() }

  scale = Momentum { ..zero, px, py }.pt() / transverse_mass(model)
  pz = try (scale * F64(model.pz)).round().to_int(-Int.max_value() + 1, Int.max_value() - 1)
  energy = try (scale * F64(model.energy)).round().to_int()

  // If it's soft and near the beam, both can round to one number, which would leave no rapidity.
  Momentum { px, py, pz, energy: max(energy, pz.abs() + 1) }
}
