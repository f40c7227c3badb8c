# Notes

## Rules that must always hold
1. Every particle ends in exactly one jet or in the rejected list.
2. Momenta add up exactly. A jet, a branch and a trimmed jet are each the sum of their particles, also after centring. With pileup correction that holds of the raw momenta, and the trimmed momentum is the sum of the kept branches' corrected momenta.
3. Angles wrap around the beam: particles on either side of ±π are neighbors like any others.
4. The jets have the same members as a plain version's, unless a near tie is reported.
5. Trimming removes only weak branches, never the hardest, and accounts for all that it removes.
6. Neither centring nor pileup correction changes which particles a jet has, or which are merged with which. Correction only leaves out the particles that are beyond its limit.
7. No probe counts for two jets, and a jet's branches share out exactly its probes.
8. Every node of a jet has a rapidity, and so does a returned jet's corrected momentum. A centred jet is no exception, and can be trimmed like any other.
9. A program that imports the package as README.md shows can be released, whichever calls it makes, and can prove all of the package's claims.

## Other rules
- The same input always gives the same result, but no order is promised among jets or branches of equal transverse momentum.
- A particle's mass isn't checked, since rounding leaves many massless ones with a little less energy than momentum.
- With a radius of π or more, a merge can cancel all transverse momentum. That cluster is then measured as if its azimuth were 0 and its transverse momentum a millionth of a unit.
- Near ties are reported in rejected jets too. Being close to `min_pt` or `min_fraction` isn't one.
- So that a jet that's exactly at `min_pt` is kept whichever way it points, one that falls short by about a part in 10¹⁵ or less may be kept too.
- A particle that trimming removes still belongs to its jet, and isn't in the rejected list.
- A jet with no transverse momentum has no weak branches. With pileup correction that goes by its corrected momentum, and a branch that's all pileup is only removed if it's weak, so it stays if `min_fraction` is 0.
- `Momentum.rapidity()` panics unless `has_rapidity()`, which a rejected particle or a corrected momentum of zero may fail.
- Where making a corrected momentum massless, or centring a particle, would round its energy to |pz|, the energy is one unit more, so that it has a rapidity.
- A jet that's exactly centred already is left as it is.
- A particle that has no direction, or is beyond the rapidity limit, counts toward neither `TooLarge` nor the densities.
- The corrected momentum of every jet and branch has to fit the integers, even one that's then left out, but a share needn't. When a corrected, trimmed or centred momentum is too large, `TooLarge` names the last particle of that jet or branch.
