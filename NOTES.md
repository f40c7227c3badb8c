# Notes

## Open questions about the spec
- **What is a "weak outer branch"?** An anti-kT tree mostly grows one particle at a time, so its own branches say little about a jet's shape. We use the usual trimming of Krohn, Thaler and Wang: regroup the jet into narrow kT subjets, and remove those with too small a share of its transverse momentum. We take "outer" to mean any subjet but the hardest, which always stays. If several tie for the hardest, they all stay. The usual recipe can remove those too.
- **What goes in the rejected list?** We put there the particles that have no direction to cluster by, and those whose jet is below the caller's threshold. A particle that trimming removes still belongs to its jet.
- **How near is a near tie?** We report two steps whose order could change if each one's separation were off by 10⁻¹². That covers the rounding of 64-bit floats, but not the caller's rounding of momenta to integers.
- **Is being close to `min_pt` or `min_fraction` a near tie?** We don't report it. Another program that rounds differently can then keep a different jet or branch, if it's within about a part in 10¹⁵ of the threshold. Reporting it would need a new kind of `NearTie`.
- **Does a near tie matter in a jet that's rejected?** We report those too, so every soft jet is clustered to its end, even when nothing that's left could reach `min_pt`.

## Rules that must always hold
1. Every particle ends in exactly one jet or in the rejected list.
2. Momenta add up exactly: each jet, branch and trimmed jet is the sum of its particles.
3. Angles wrap around the beam: particles on either side of ±π are neighbors like any others.
4. The jets have the same members as a plain version's, unless a near tie is reported.
5. Trimming removes only weak branches, never the hardest, and accounts for all that it removes.

## Other rules
- With a radius of π or more, a merge can cancel all transverse momentum. That cluster is then measured as if its azimuth were 0 and its transverse momentum a millionth of a unit.
- A particle's mass isn't checked, since rounding leaves many massless ones with a little less energy than momentum.
- A jet that's exactly at `min_pt` is kept, and so is a branch that's exactly at `min_fraction`, whichever way they point. For that, one that falls short by about a part in 10¹⁵ or less may be kept too.
- `Momentum.rapidity()` panics unless `has_rapidity()`, which is true of every jet and node, but not of every rejected particle.
- A jet with no transverse momentum has no weak branches.
- The same input always gives the same result, but no order is promised among jets or branches of equal transverse momentum.
