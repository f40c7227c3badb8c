// The plain version of centring, in floats. Like ./plain, it must call none of the package's code.

import jets { Momentum }

// The turn and the boost as they're usually written. Near the beam, these lose their precision.
pub fn plainly_centred(p: Momentum, axis: Momentum) -> [F64; 4] {
  (y, phi) = ((F64(axis.pz) / F64(axis.energy)).atanh(), F64(axis.py).atan2(F64(axis.px)))
  (px, py, pz, energy) = (F64(p.px), F64(p.py), F64(p.pz), F64(p.energy))
  [
    px * phi.cos() + py * phi.sin(),
    py * phi.cos() - px * phi.sin(),
    pz * y.cosh() - energy * y.sinh(),
    energy * y.cosh() - pz * y.sinh(),
  ]
}

// The same boost divides energy + pz by eʸ, and multiplies energy - pz by it, at any rapidity.
pub fn centred_by_scaling(p: Momentum, axis: Momentum) -> [F64; 4] {
  factor = (F64(i128(axis.energy) + axis.pz) / F64(i128(axis.energy) - axis.pz)).sqrt()
  (forward, backward) = (F64(i128(p.energy) + p.pz) / factor, F64(i128(p.energy) - p.pz) * factor)
  turned = plainly_centred(p, axis)
  [turned[0], turned[1], (forward - backward) / 2.0, (forward + backward) / 2.0]
}
