# jets
When particles collide, much of what comes out flies off in a few narrow sprays, which are called jets. This Stet package takes the particles of a simulated collision, and says which of them form each jet. It can then [trim](#trimming) the stray radiation from a jet, [centre](#centring) a jet so that its shape can be compared with others, and correct jets for [pileup](#pileup) from other collisions.

[What's proved, and what's tested](#whats-proved-and-whats-tested) says how far you can rely on it. The last section is [for those who change the code](#working-on-the-package).

## Terms
You give each particle as a `Momentum`, which is four integers: `px`, `py`, `pz` and `energy`. The beam runs along z. The unit is your choice, but choose a fine one, such as keV, since a coarse one blurs directions near the beam.

- **Transverse momentum,** or **pt,** is the part of a momentum that's across the beam, √(px² + py²). A particle or a jet with more of it is **harder,** and one with less is **softer.**
- **Azimuth** is the angle around the beam, from −π to π. It wraps, so particles on either side of ±π are neighbors.
- **Rapidity** says how far a direction leans along the beam. It's ½ ln((energy + pz) / (energy − pz)), which is 0 at right angles to the beam and grows in size toward either end.
- The **separation** of two directions is √(Δrapidity² + Δazimuth²). A **radius** is the greatest separation at which two things are merged.

A `Momentum` has the methods `pt()`, `azimuth()` and `rapidity()`.

## Cluster and trim a collision
Add the package to your project with `stet add PATH/TO/THIS/FOLDER physics/jets`. This program then finds the jets among five particles, and trims each one:

```stet
import physics/jets { Momentum }

fn main() {
  event = jets.cluster([
    Momentum { px: -60_000, py: 9_000, pz: 0, energy: 60_671 },   // One prong,
    Momentum { px: -30_000, py: -4_500, pz: 0, energy: 30_336 },  // another across ±π,
    Momentum { px: -1_000, py: 0, pz: 300, energy: 1_044 },       // and stray radiation.
    Momentum { px: 80_000, py: 0, pz: 60_000, energy: 100_000 },  // The recoil.
    Momentum { px: 0, py: 0, pz: 5_000, energy: 5_000 },          // Straight down the beam.
  ])

  for jet in event.jets {
    trimmed = jets.trim(jet)
    Console.print("{jet.particles} has energy {jet.momentum().energy}")
    Console.print("  trimmed: {trimmed.particles()} has energy {trimmed.momentum.energy}")
  }

  for entry in event.rejected { Console.print("{entry.particle} is rejected: {entry.reason}") }
  for tie in event.near_ties { Console.print("near tie: {tie.chosen} or {tie.rival}") }
}
```
```text
[0, 1, 2] has energy 92051
  trimmed: [0, 1] has energy 91007
[3] has energy 100000
  trimmed: [3] has energy 100000
4 is rejected: along_beam
```

Results name particles by their indexes in your list. Here the first three make one jet, and trimming removes the stray one. The fourth is a jet by itself, and the fifth has no azimuth, so it's rejected. The last loop prints nothing, since rounding couldn't have changed any step, which is what a [near tie](#near-ties) would mean.

Your program's first release takes about a minute, since it proves some of the package's claims again.

The demo does the same for a collision of 2,000 particles, and prints some of the merges. Run it from this folder:

    stet build demo/main.stet -o tmp/demo && tmp/demo

## Clustering
`cluster(particles, radius: 0.4, min_pt: 0.0)` returns an `Event`. Each particle starts as a cluster of its own. Each step then merges the closest two clusters by adding their momenta, or finishes one as a jet. Closeness goes by the anti-kT measure, which divides a pair's separation by the greater of their pts, so that hard particles gather their neighbors first. A jet whose pt is below `min_pt`, which is in your unit, is left out.

| In an `Event` | What it has |
|-|-|
| `jets` | The jets, with the hardest first. Each has its `particles`, its `momentum()` and its `tree`. |
| `rejected` | Each other particle, with its reason: `along_beam` (px and py are 0), `no_rapidity` (its energy isn't above \|pz\|) or `soft_jet` (its jet is below `min_pt`). |
| `near_ties` | The steps that the rounding of floats could have changed. On a grid, [an empty list isn't safe](#near-ties). |

A `tree` records how a jet was merged. It's a list of nodes that ends with `jet.root()`. A node has a `momentum` and an `origin`, which is `:particle(index)`, or `:merge(harder, softer)` with two earlier positions in the list.

`cluster` fails with `TooLarge` if the energies of the particles to cluster add up to more than an Int holds. Where |px| or |py| is above a particle's energy, that counts in its place.

## Trimming
`trim(jet, radius: 0.2, min_fraction: 0.05)` regroups a jet's particles into narrow branches, and removes those with less than `min_fraction` of the jet's pt. It finds the branches by the kT measure, which merges the soft particles first. **The hardest branch always stays,** with any that are just as hard, whereas the usual recipe can leave nothing. The result has the trimmed `momentum` and `particles()`, the `kept` and `removed` branches, and its own [`near_ties`](#near-ties). Each branch is a `Jet` with a tree of its own.

## Centring
`centre(jet)` moves a jet to rapidity 0 and azimuth 0, so that jets can be compared by their shapes. It turns the jet around the beam, and boosts it along the beam, which shifts every rapidity by the same amount. It returns a `Jet` with the same particles and merges, which you can trim like any other. Transverse momenta, masses and separations stay as they were, to rounding.

```stet
import physics/jets { Momentum }

fn main() {
  event = jets.cluster([
    Momentum { px: 44_800, py: 66_400, pz: 62_650, energy: 101_750 },
    Momentum { px: 15_200, py: 13_600, pz: 11_775, energy: 23_625 },
    Momentum { px: 1_200, py: 1_600, pz: 2_975, energy: 3_625 },
  ], radius: 1.0)

  centred = jets.centre(event.jets[0])
  Console.print("centred: {centred.momentum()}")
  Console.print("trimmed: {jets.trim(centred).momentum}")
}
```
```text
centred: Momentum { px: 102000, py: 0, pz: 0, energy: 103200 }
trimmed: Momentum { px: 100000, py: 0, pz: -1000, energy: 100900 }
```

It takes any jet or branch, or the `raw` of a corrected one. A jet with no transverse momentum is only boosted. Each particle is rounded to whole units, and the merges are exact sums of those, so the jet's py and pz can miss 0 by up to a unit or so for each particle. If rounding reverses which branch of a merge is harder, the two swap places. `centre` fails with `TooLarge` if a centred particle, or the sum of any group of them, doesn't fit in Ints.

## Pileup
A realistic collision comes with thousands of unrelated soft particles, which are called pileup and make every jet too hard. `cluster_corrected` and `trim_corrected` measure that background and subtract it. **They suppose that it's even,** all around the beam and up to the rapidity limit that you give. So choose a limit that your particles fill: where the background is denser than its median, too little is subtracted, and where it's thinner, too much.

```stet
import physics/jets { Momentum }

fn massless(pt: F64, rapidity: F64, azimuth: F64) -> Momentum {
  Momentum {
    px: (pt * azimuth.cos()).round().to_int_clamped(),
    py: (pt * azimuth.sin()).round().to_int_clamped(),
    pz: (pt * rapidity.sinh()).round().to_int_clamped(),
    energy: (pt * rapidity.cosh()).round().to_int_clamped(),
  }
}

fn in_gev(kev: F64) -> Text { (kev / 1e6).to_fixed(1) }

fn main() {
  // One particle of 50 GeV, among 6,000 of 0.5 GeV that are spread evenly up to a rapidity of 5.
  particles = [massless(50e6, 0.0, 0.0)]
    + List.filled_by(6000, at => massless(0.5e6, (F64(at) + 0.5) / 600.0 - 5.0, 2.4 * F64(at)))

  event = jets.cluster_corrected(particles, rapidity_limit: 4.0, min_pt: 20e6)
  Console.print("the background has {in_gev(event.pt_density)} GeV for each unit of area")
  for jet in event.jets {
    trimmed = jets.trim_corrected(jet)
    Console.print("a jet with an area of {jet.area().to_fixed(2)}")
    Console.print("  raw: {in_gev(jet.raw.momentum().pt())} GeV")
    Console.print("  corrected: {in_gev(jet.corrected.pt())} GeV")
    Console.print("  trimmed: {in_gev(trimmed.momentum.pt())} GeV")
  }
}
```
```text
the background has 47.7 GeV for each unit of area
a jet with an area of 0.51
  raw: 73.5 GeV
  corrected: 49.8 GeV
  trimmed: 50.0 GeV
```
With the same threshold, plain `cluster` finds 95 jets there.

`cluster_corrected(particles, rapidity_limit, radius: 0.4, min_pt: 0.0)` takes a limit from 0.5 to 10. The particles whose |rapidity| is below it are clustered as usual.

**Too wide a limit silently subtracts nothing.** `pt_density` is exactly 0 just when more than half of the cells (see below) are empty, so check it if you expect pileup.

**A jet within a radius of the limit can lose particles,** and is best left out. With a limit of 4, a 50 GeV spray at rapidity 3.95 read 34 GeV.

| In a `CorrectedEvent` | What it has |
|-|-|
| `jets` | The jets, with the hardest after correction first. Each has its `corrected` momentum, its `area()`, its `probes`, and `raw`, which is the usual `Jet` with its particles, tree and momentum. |
| `rejected` | As in an `Event`, but `soft_jet` goes by corrected pt, and there are two more reasons. `beyond_limit` is for a particle that has a direction, and `all_pileup` comes before `soft_jet`. |
| `near_ties` | As in an `Event`. |
| `pt_density`, `mass_density` | The background, in your unit for each unit of area. |

**Densities.** The band within the limit is cut into equal cells, in 4 × limit rows (rounded up) and 12 columns from azimuth −π. The pt density d is the median of the cells' summed pt, counting empty ones, divided by a cell's area. The mass density m is the same for each particle's √(energy² − pz²) − pt, or 0 if that's negative.

**Areas.** Each cell has 10 × 10 patches with a probe at each centre. Probes are numbered from the lowest rapidity and azimuth, 120 to a row. One belongs to the jet, kept or rejected, that would gather a vanishingly soft particle put there, and a jet's area is that of its probes' patches. A tie for a cell or a probe may go either way, and isn't reported.

**Correction.** A probe at rapidity y and azimuth φ carries its patch's area times (d cos φ, d sin φ, (d + m) sinh y, (d + m) cosh y). A jet's share is its probes' sum, rounded to whole units. The first rule that applies gives the corrected momentum:
1. If the share is zero, it's the raw momentum.
2. If the share has at least the jet's pt, it's zero, and the jet is all pileup.
3. If raw minus share has at least as much energy as total momentum, it's exactly that.
4. Otherwise it has that difference's px and py, and is massless at the raw jet's rapidity, to rounding.

`trim_corrected(jet, radius: 0.2, min_fraction: 0.05)` finds the same branches as `trim`, gives each probe to the branch of the jet's nearest particle, and corrects each branch by those rules. Their order and which are weak go by corrected pt, and the trimmed `momentum` is the sum of the kept branches' corrected momenta. A branch can be `is_all_pileup()`. If they all are, the trimmed momentum is zero, and so has no rapidity.

**Corrected trimming can make a jet harder,** most of all a soft, wide jet in heavy pileup, and a higher `min_fraction` helps. With a radius of 1, a 50 GeV particle among 6,000 of about 0.6 GeV typically read 54 GeV corrected, 61 GeV trimmed, and 49 GeV trimmed with a fraction of 0.2.

Both calls also fail with `TooLarge` if a corrected or trimmed momentum doesn't fit in Ints.

## Near ties
A step either merges two clusters or finishes one as a jet. Two steps are a near tie if an error of 10⁻¹² in each one's separation (or the radius) could swap them. Clustering carries on, and reports the `chosen` step and one `rival`, as `:merge(a, b)` or `:finish(a)`. A cluster is named there by the lowest index of its particles.

With no near ties, the jets have the same members as the textbook algorithm gives in 64-bit floats. Ordinary collisions almost never have one, but particles on a regular lattice can have many, and a reported tie needn't change any jet. Two jets that only tie for which finishes first aren't reported.

**Near ties don't allow for rounding momenta to whole units,** which can decide steps on a grid, in clustering and in trimming. Two calorimeter towers that are exactly a radius apart can make two jets, or one if the collision is turned around the beam, with no near tie either way.

## Speed
These are rough times for toy collisions, on one Xeon core with AVX-512. With AVX2 they're about 40% longer. They keep every jet, and a `min_pt` saves the time of building the soft jets' trees. Calls share no state, so you can give each core its own events.

| Particles | `cluster` | `trim`, on every jet |
|-:|-:|-:|
| 100 | 0.02 ms | 0.015 ms |
| 2,000 | 0.5 ms | 0.3 ms |
| 10,000 | 3 ms | 2 ms |
| 100,000 | 0.12 s | 0.03 s |
| 1,000,000 (with near ties, in 210 MB) | 41 s | 1.4 s |

Centring takes about 0.2 µs for each particle, or 0.2 s for every jet in an event of a million.

**Some calls start again with a slower, careful search,** which gives the same jets and takes about five times as long. That happens at a near tie, when two jets tie for which finishes first, with a radius above 3, when dozens of steps are almost equally close, and when a large event's particles mostly have the same rapidity. An event of a million particles usually has a near tie.

Time grows with the square of the number of particles that are within a radius of each other. A tiny radius may not help if the particles are crowded into a small part of the event: 40,000 in one narrow spray can still take seconds. The slowest event of 10,000 that we tried had particles of 1 to 50 GeV, in keV, spread over 10⁻⁶ in rapidity and azimuth. It took about 1.4 s to cluster and 3 s to trim, where identical particles take about 1.5 s for each.

Pileup correction adds a cost that depends mostly on the number of probes that jets cover. With a limit of 5, these are rough times for `cluster_corrected`, and for `trim_corrected` on every jet:

| Particles | Radius | Cluster | Trim |
|-:|-:|-:|-:|
| 100 | 0.4 | 1.5 ms | 0.5 ms |
| 10,000 | 0.4 | 15 ms | 4 ms |
| 10,000 | 1 | 19 ms | 7 ms |
| 10,000 | 3 | 60 ms | 17 ms |
| 1,000,000 (with near ties, in 330 MB) | 0.4 | 54 s | 1 s |

An event that's slow to cluster or trim without correction is as slow with it.

A theorist's sample of 4,700 collisions has 4.2 million particles. Clustering it at two radii and trimming the hard jets takes about 2.3 s, in 2.4 MB.

## What's proved, and what's tested
What's proved holds for every input, while what's tested has only been seen to hold on the inputs that were tried. A search chooses the merges, and the jets are then built from its steps. What's proved is mostly the accounting: no particle is lost or counted twice, and momenta add up. **Which particles go together in a jet or a branch, and the order of their merges, are only tested.**

The proofs take a momentum's transverse momentum from `pt()`, and its rapidity from `rapidity()`. That those two are accurate is only tested.

**Checked on every call,** with a panic: a search's steps merge or finish each cluster exactly once. The proofs about clustering and trimming start from that check. It's also checked that a radius is positive and finite, `min_pt` isn't negative, `min_fraction` is from 0 to 1, a rapidity limit is from 0.5 to 10, there are fewer than 2³² particles, and no sum overflows.

**Proved of `cluster` and `trim`,** for every call that returns:
- Every particle ends in exactly one jet or in the rejected list.
- A particle that's along the beam or has no rapidity is rejected, with that reason. Any other is only rejected if the jet that the search put it in is below `min_pt`, and so never when that's 0.
- No jet is below `min_pt`, and jets and branches come with the hardest first.
- `cluster` fails just when the momenta are [too large](#clustering).
- A tree's leaves are its jet's particles, with the momenta that you gave. Each node but the root is in exactly one merge, and each merge has exactly the sum of its two branches' momenta.
- A jet, a branch and a trimmed jet each have exactly the sum of their particles' momenta. The trimmed momentum and the removed branches add up to the jet's.
- Trimming puts each of a jet's particles in exactly one kept or removed branch. It removes just the branches that are both softer than the hardest and below `min_fraction`, less a part in 10¹⁵ for rounding.

**Proved of `cluster_corrected` and `trim_corrected`,** for every call that returns a result:
- Every particle ends in exactly one jet or in the rejected list. One that's along the beam, has no rapidity or is beyond the limit is rejected with that reason. If any other is rejected, its reason is `all_pileup` or `soft_jet`. That its jet really is all pileup or too soft is only tested.
- Each jet, with its tree, is one that plain clustering makes of the particles within the limit, and the near ties are the same. The branches are those of plain trimming.
- No probe counts for two jets that are returned, and a jet's branches share out exactly its probes and its particles.
- Given its share, a jet's or a branch's corrected momentum follows [the four rules](#pileup), except that rule 4's pz and energy are only tested.
- A returned jet's corrected momentum has a rapidity, and isn't below `min_pt`. Jets and branches come with the hardest after correction first.
- Trimming removes branches by the same rule as `trim`, but by corrected pt. The trimmed momentum is exactly the sum of the kept branches' corrected momenta.

**The size of a correction is only tested.** A plain version, which is slow and simple and shares no code with the package, has to agree, on generated events, on the densities, which jet or branch gets each probe, the areas, the shares, the corrected momenta and the rejections. In events of 8,000 particles, a sample of probes is checked by putting a very soft particle there and clustering again. When these calls fail with `TooLarge` is only tested too.

**Proved of `centre`,** for every call that returns a jet:
- It has the same particles, and the same merges in the same order, though a merge may list its two branches the other way round. Each merge is exactly the sum of its branches.
- Each particle's px, py, pz and energy are within two units, plus a part in 10¹⁸, of their exact turned and boosted values, at any rapidity. A merge's error is the sum of its particles' errors.
- Every node has a rapidity, every particle still has some transverse momentum, and any group of the particles has a sum that fits in Ints.

**Only tested of `centre`:** that it fails only when a sum is too large, that it leaves a centred particle as it is, and that its result can be trimmed without a panic. Trimming needn't keep the same particles as before centring: on a regular grid, rounding to whole units can change them, with no near tie reported.

**Also only tested:**
- That jets, merge order and branches match a plain version of the textbook algorithm on generated events. The jets are also compared on one event of 600 particles. At a reported near tie the plain version is made to go the same way, and has to end with the same jets.
- That near ties are reported, and that each report is a real one.
- That jets form across ±π, and don't change when a collision is turned around the beam, [unless rounding decides a step](#near-ties).
- That a harder momentum never has a lower `pt()`, and that a jet or a branch that's exactly at its threshold is kept. Momenta that are exactly as hard are proved to have the same `pt()`.
- That lists of particles are in rising order, and that a merge has its harder branch first.
- That calls end, and don't panic. Only a few parts are proved not to panic, such as finding the particles that have no direction.
- That a program which imports the package can be released, whichever calls it makes.

## Working on the package
### A map of the code
`cluster` screens the particles, runs a search, and builds the jets from the search's steps. The other calls build on that.

| Where | What's there |
|-|-|
| jets.stet | The five public calls, with their claims. |
| core/screening, search, assembly and event | The stages of clustering, in that order. event.stet joins the last two. |
| core/quick/ | The quick search. all_pairs.stet takes up to a few hundred particles, and by_belts.stet takes more. |
| core/careful/ | The careful search, which takes over when the quick one gives up, and reports the near ties. |
| core/steps, outcome, contest and direction | What the two searches share: the measures, their result, and comparing steps in 64-bit floats. |
| core/trimming.stet, core/centring/ and core/pileup/ | The other four calls. |
| core/momentum, jet, rejection and queue | The types that several of those use. |
| jets.tests and test/calls/ | The tests of whole calls. A module's own tests are beside it. |
| test/plain/ | The plain versions that the tests compare with. They must call none of the package's code. |
| test/ and test/helpers/ | The scripts that `stet test --scripts` runs, and what the tests and scripts share. |
| slow/, bench/ and demo/ | The scripts that are too slow for that, the benchmarks, and the demo with its toy collisions. |

A module's longer proofs are in the proofs/ folder beside it. The proofs/found/ at the top is written by `stet prove`.

### What's proved of the searches
The quick search measures sixteen pairs at a time in 32-bit floats, and takes a step when it's clearly the best. It settles a close call in 64-bit floats, and gives up if that's a near tie. Up to a few hundred particles, it compares all pairs. Beyond that it skips the pairs that are too far apart to matter. The careful search makes every decision in 64-bit floats.

Some parts of them are proved. That they put these parts together rightly is only tested.

| Proved | Only tested |
|-|-|
| A difference of two azimuths goes the shorter way around the beam, in fixed point and in 64-bit floats. | Finding a particle's azimuth and rapidity. |
| The quick search's margins cover its rounding. A step that it finds clearly more distant than another really is, and a pair within the radius is never measured as too far apart. | That directions and distances are stored as precisely as this proof supposes. The margin for the coarser distances that it uses to compare all pairs of over 128 particles. That it looks at least a radius along the beam. |
| Given a range for each step's distance in a close call, a step wins just when its range is below all the others. | That the close call has all the steps that it should, with the right ranges. |
| The careful search cuts the directions into tiles at least as wide as the distance that it has to look, if that's 100 or less. A look around one direction covers the tile of any other within a tile's width exactly once, also across ±π. | That each cluster is kept in the right tile, and the margins of the vector code that reads the tiles. |
| The quick search sorts a large event into belts around the beam. The belts that it picks hold every cluster that's near enough in rapidity, even after merges have moved them. No belt is taken to be further away in rapidity than one of its clusters. | That every rapidity is within ±25, as this proof supposes. Skipping a belt because of its clusters' pt, reading the other belts, and finding each particle's first partner. |
| A cluster that's gathering its neighbors keeps a shortlist of them, and a bound on how near any other can be. That bound isn't used if the cluster is softer than when the list was made. | That the shortlist has every partner that's nearer than the bound. |

Picking a close call's winner is also proved not to panic. It's only tested that the quick search takes the same steps as the careful one, and leaves every near tie to it. They're compared on generated events, and on 200 of up to 3,000 particles, such as dense sprays.

### After a change
Run `stet prove --thorough`, and then `stet test --thorough --scripts`.

A program that imports the package has to prove some of its claims again, without the files in proofs/found/. So test/release.sh releases a program that makes all five calls, and test/short_proofs.sh refuses a saved proof that took a very long search. After you change a claim or the code under one, also run these from this folder, for a few minutes each:

    slow/prove_deps.sh       # Proves every claim from a new project.
    slow/any_calls.sh        # Releases a program for each set of calls.
    slow/readme_examples.sh  # Releases the examples above, and compares what they print.

After you change a search, give two of the scripts a longer run, of a few minutes each:

    stet build test/both_searches.stet -o tmp/both && tmp/both 10000
    stet build test/awkward_events.stet -o tmp/awkward && tmp/awkward 100000

These give the times under [Speed](#speed). The last is the theorist's sample, and also prints a digest of its answers, which two builds should agree on.

    stet build bench/main.stet -o tmp/bench && tmp/bench
    stet build bench/pileup.stet -o tmp/pileup && tmp/pileup
    stet build bench/sample.stet -o tmp/sample && tmp/sample
