// Why a momentum that's moved and rounded is near the exact one, and keeps a direction.

part of frame

proof fn turn_is_near(frame: Frame, p: Momentum, px: Int, py: Int) {
  spec axis = frame.axis
  spec square = axis.px * axis.px + axis.py * axis.py
  spec (x, y) = (p.px * axis.px + p.py * axis.py, p.py * axis.px - p.px * axis.py)

  require frame.pt.rounds_to(x, px), frame.pt.rounds_to(y, py)

  claim is_near_quotient(px, x, square) and is_near_quotient(py, y, square)

  // A turn keeps a pt of at least 1, so px and py can't both be below √½.
  claim if px == 0 and py == 0 { p.px == 0 and p.py == 0 }

  root.rounding_is_near(px, x, frame.pt, square)
  root.rounding_is_near(py, y, frame.pt, square)  // The same goes for py.
  if px == 0 and py == 0 {
    root.zero_is_small(x, frame.pt, square)
    root.zero_is_small(y, frame.pt, square)
    prove p.px * p.px + p.py * p.py < 1
  }
}

proof fn boost_is_near(frame: Frame, p: Momentum, pz: Int, energy: Int) {
  spec axis = frame.axis
  spec square = axis.energy * axis.energy - axis.pz * axis.pz
  spec z = p.pz * axis.energy - p.energy * axis.pz
  spec t = p.energy * axis.energy - p.pz * axis.pz

  require frame.transverse_mass.rounds_to(z, pz), frame.transverse_mass.rounds_to(t, energy)

  claim is_near_quotient(pz, z, square)
  claim if p.has_rapidity() { is_near_quotient(max(energy, max(pz, -pz) + 1), t, square) }

  root.rounding_is_near(pz, z, frame.transverse_mass, square)
  if p.has_rapidity() {
    // Both are positive, so the exact energy is above the exact |pz|.
    prove t + z == (p.energy + p.pz) * (axis.energy - axis.pz)
    prove t - z == (p.energy - p.pz) * (axis.energy + axis.pz)  // This is the second.
    root.raising_is_near(energy, t, pz, z, frame.transverse_mass, square)
  }
}
