# Notes

## Open questions about the spec
None.

## Rules that must always hold
1. Every particle ends in exactly one jet or in the rejected list.
2. Momenta add up exactly: each raw jet, raw branch, centred jet and plainly trimmed jet is the sum of its particles. With pileup correction, the trimmed momentum is the sum of the kept branches' corrected momenta.
3. Angles wrap around the beam: particles on either side of ±π are neighbors like any others.
4. The jets have the same members as a plain version's, unless a near tie is reported.
5. Trimming removes only weak branches, never the hardest, and accounts for all that it removes.
6. Pileup correction never regroups the particles that are within the limit.
7. No probe counts for two jets, and a jet's branches share out exactly its probes.
8. A returned jet's corrected momentum always has a rapidity.
9. Centring never changes which particles a jet has, or which are merged with which.
10. Every node of a centred jet has a rapidity, and the jet can be trimmed like any other.
11. A program that imports the package as README.md shows can be released, whichever calls it makes, and can prove all of the package's claims.

## Other rules
- A particle that trimming removes still belongs to its jet, and isn't in the rejected list.
- Near ties are reported in rejected jets too. Being close to `min_pt` or `min_fraction` isn't one.
- With a radius of π or more, a merge can cancel all transverse momentum. That cluster is then measured as if its azimuth were 0 and its transverse momentum a millionth of a unit.
- A particle's mass isn't checked, since rounding leaves many massless ones with a little less energy than momentum.
- A jet that's exactly at `min_pt` is kept, and so is a branch that's exactly at `min_fraction`, whichever way they point. For that, one that falls short by about a part in 10¹⁵ or less may be kept too.
- `Momentum.rapidity()` panics unless `has_rapidity()`, which is true of every jet and node, but not of every rejected particle, nor of the zero momentum that pileup can leave in trimming.
- A jet with no transverse momentum has no weak branches. With pileup correction, that goes by its corrected momentum.
- A branch that's all pileup is removed only by the usual rule, so it stays if `min_fraction` is 0.
- Where making a corrected momentum massless, or centring a particle, would round its energy to |pz|, the energy is one unit more, so that it has a rapidity.
- Particles beyond the rapidity limit count toward neither the densities nor `TooLarge`.
- The corrected momentum of every jet and branch has to fit the integers, even one that's then left out. A share needn't.
- When a corrected, trimmed or centred momentum is too large, `TooLarge` names the last particle of that jet or branch.
- Centring rounds each particle by itself, so the jet's py and pz can miss 0 by the sum of those errors. A jet that's exactly centred already is left as it is.
- The same input always gives the same result, but no order is promised among jets or branches of equal transverse momentum.
