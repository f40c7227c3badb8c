# Notes

## Open questions about the spec
- **Must a trimmed jet's corrected momentum have a rapidity?** We take that rule to be about the jets that clustering returns. A branch that's all pileup has zero momentum. If every branch is, they all tie for the hardest and stay, and the trimmed momentum is zero too.
- **Which results of a correction have to fit the integers?** We take them to be the corrected momentum of every jet and branch, even one that's then left out, and the trimmed momentum. A share that doesn't fit is no failure, since it isn't returned.

## Rules that must always hold
1. Every particle ends in exactly one jet or in the rejected list.
2. Momenta add up exactly: each raw jet, raw branch and plainly trimmed jet is the sum of its particles. With pileup correction, the trimmed momentum is the sum of the kept branches' corrected momenta.
3. Angles wrap around the beam: particles on either side of ±π are neighbors like any others.
4. The jets have the same members as a plain version's, unless a near tie is reported.
5. Trimming removes only weak branches, never the hardest, and accounts for all that it removes.
6. Pileup correction never regroups the particles that are within the limit.
7. No probe counts for two jets, and a jet's branches share out exactly its probes.
8. A returned jet's corrected momentum always has a rapidity.

## Other rules
- A particle that trimming removes still belongs to its jet, and isn't in the rejected list.
- Near ties allow for the rounding of 64-bit floats, but not for the caller's rounding of momenta to integers. They're reported in rejected jets too. Being close to `min_pt` or `min_fraction` isn't one.
- With a radius of π or more, a merge can cancel all transverse momentum. That cluster is then measured as if its azimuth were 0 and its transverse momentum a millionth of a unit.
- A particle's mass isn't checked, since rounding leaves many massless ones with a little less energy than momentum.
- A jet that's exactly at `min_pt` is kept, and so is a branch that's exactly at `min_fraction`, whichever way they point. For that, one that falls short by about a part in 10¹⁵ or less may be kept too.
- `Momentum.rapidity()` panics unless `has_rapidity()`, which is true of every jet and node, but not of every rejected particle, nor of the zero momentum that pileup can leave in trimming.
- A jet with no transverse momentum has no weak branches. With pileup correction, that goes by its corrected momentum.
- A branch that's all pileup is removed only by the usual rule, so it stays if `min_fraction` is 0.
- Where making a corrected momentum massless would round its energy to |pz|, the energy is one unit more, so that it has a rapidity.
- Particles beyond the rapidity limit count toward neither the densities nor `TooLarge`.
- When a corrected or trimmed momentum is too large, `TooLarge` names the last particle of that jet or branch.
- The same input always gives the same result, but no order is promised among jets or branches of equal transverse momentum.
