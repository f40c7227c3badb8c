# Reviews

## 2027-01-08, after centring was added
**No bug was found.** The package was called from a separate program, as a user would call it.

### What was tried
- **Clustering, trimming and centring,** on 49,000 events of up to 2,500 particles. Every step was replayed by an independent version in 80-bit floats, and every centred particle was compared with its value in big integers. The events had sprays, rings, lines, lattices, copies, heavy particles, jets across ±π and at the beam's edge, momenta up to the largest Int, and pairs as little as 10⁻¹⁴ from the radius.
- **Pileup correction,** on 5,700 such events. The densities, each probe's jet, the corrected momenta, the rejections and the trimming matched an independent version.
- **The quick searches against the careful one,** on 200,000 events of mixed shapes, half of them without AVX-512. They never differed.
- **Time,** on 19 shapes of 10,000 particles at three radii, and some of 40,000 and a million. None grew much faster than the square of the size. Two were slower than README.md's rough times suggest: trimming 10,000 particles that are within about 10⁻⁶ of each other took 5.6 s, and trimming every jet of a million evenly spread ones took 6.8 s.
- README.md's three examples print what it shows. A radius, threshold, fraction or limit that's out of range or a NaN is refused.

### For the owner to decide
None of these breaks a stated rule. A momentum is (px, py, pz, energy).

1. **Centring can change what trimming keeps, with no near tie reported.** This matters for particles on a grid, such as calorimeter towers, where many separations are equal. (−4520843, −2420621, 772103, 5185901), (−5252598, −4349241, −1026766, 6896371) and (−85061, −25531, 13372, 89811) are towers of a 0.1 grid, in keV. With the defaults, `trim` keeps all three, but after `centre` it removes the last. That happened to 115 of 2,000 jets on a 0.1 grid, to 43 of 2,000 on a 0.087 grid, and to none of 4,000 off a grid. Near ties allow for the rounding of floats, but centring rounds to whole units. Is a warning in README.md enough, or should trimming a centred jet report these as near ties?
2. **A rapidity limit that the particles don't fill leaves the pileup in, without warning.** With one particle of 50 GeV among 3,000 of 0.5 GeV up to a rapidity of 2.5, and a threshold of 20 GeV, a limit of 2.5 gives one jet of 56 GeV. A limit of 6 gives a density of 0 and 33 jets, the hardest of 80 GeV. The ticket asked for this median, and README.md says to choose the limit with care. Should a call say when most of its cells are empty?
3. **A centred merge can list its branches the other way round,** which a classifier that reads the tree would see. In the jet of (10, 1, 0, 11), (10, 0, 0, 11) and (3, 1, 0, 4), `:merge(0, 1)` becomes `:merge(1, 0)`. It happened in none of 2,000 ordinary jets in keV. This is the first open question in NOTES.md.

The second open question there, on `TooLarge` for a tree that fits, behaves as it's described. It needs momenta that add up to nearly 10¹⁹, so it's unlikely to hurt anyone.

## 2027-01-08, a second look
**One bug was found.** It's in using the package from another project. No call gave a wrong answer.

### Bug: a program that corrects for pileup can't be released
**Input.** Make a project with `stet new DIR tool`, and delete its sample's src/rules.stet, src/main.tests and test/run.sh. Add this package as README.md says, with `stet add PATH/TO/THIS/FOLDER physics/jets`. Put README.md's pileup example in src/main.stet, unchanged, and run `stet release`.

**The right answer** is a released program, as README.md's other two examples give. SPEC.md asks for a package that other programs import, and a release is how they ship. The example has no claims of its own, and README.md calls the package's claims proved.

**What happened.** After about a minute, nothing was released:

    release: FAILED: 2 claims aren't proved (deps/physics.jets/core/corrected_jet.stet:70, deps/physics.jets/jets.stet:427).

- It fails the same way with `--thorough`, with `--fresh`, and with this package's proofs/found/ copied in. The user's `stet prove` reports the same two lines.
- A program whose only call is `jets.cluster_corrected([Momentum { px: 3, py: 4, pz: 0, energy: 5 }], 1.0)` fails too, at jets.stet:427 alone. Stet says that this one may be a gap of its own.
- `stet prove deps`, which `stet add` suggests, fails at core/corrected_jet.stet:64, on the claim about `probe_count`.
- `stet build` works, and the example then prints what README.md shows. A program that only calls `cluster`, `trim` and `centre` is released.
- The gate doesn't see it. In a clean clone of this package, `stet prove --thorough --fresh` and `stet release` both pass.

### What else was tried
- **Ways of building.** 1,020 events, with sizes on both sides of the searches' limits, gave the same answers in plain, `--dev`, `--debug`, `--min` and `--no-avx512` builds, in eight tasks at once, and (without pileup) in a release. Ten gave the same in a `const`. Other processors, Wasm and JavaScript weren't tried.
- **Chains of calls, three deep,** on 10,800 small events: trimming branches again, centring branches, centred jets and raw jets, and `trim_corrected` on its own branches, even those that are all pileup. The events had tiny integers, mirrored pairs, flawed particles and the extremes of an Int. An independent version agreed on the steps, which near ties are reported and how they're named, the probes, the corrections and the centred momenta.
- **Exact edges** in those events: `min_pt` at a jet's pt, one float above it and infinite, and branches exactly at `min_fraction`.
- **240 events of 4,000 to about 65,000 particles.** The quick and careful searches never differed. Shuffling, mirroring and a unit seven times finer changed no jet, and nothing that trimming keeps.
- **Time,** now also for pileup correction and for trimming centred jets, on 55 shapes. None took a second at 4,000 particles. The demo and the three benchmarks run, in about README.md's times.

### For the owner to decide
None of these breaks a stated rule. A momentum is (px, py, pz, energy), in keV.

1. **Towers that are exactly a radius apart are merged or not by rounding, with no near tie reported.** That's so for a 0.1 grid and the default radius. (50000000, 0, 15226015, 52266926) and (18421220, 7788367, 6090406, 20906770) make two jets. Turned by 0.2, they're (49003329, 9933467, 15226015, 52266926) and (16506712, 11292849, 6090406, 20906770), and make one. Of 60 such turns, 27 gave one jet. NOTES.md names this gap, but README.md says that a lattice has many near ties, so a user may trust an empty list. Should it warn of this for clustering, as it does for centring?
2. **Trimming a wide corrected jet can make it harder.** One particle of 50 GeV was put among 6,000 of about 0.6 GeV, up to a rapidity of 5, with a limit of 4. Over 20 events, the median corrected and trimmed pt were 54 and 53 GeV at radius 0.4, 50 and 57 at radius 1, and 56 and 74 at radius 2. Should README.md say so?
3. **A jet whose pt all but cancels isn't centred in azimuth,** as with a whole balanced event at radius 10. The jet of (214924, −343492, 512509, 653334), (89792, −1078142, −2735665, 2941822) and (−304718, 1421633, 0, 1453923) becomes (1, 1, 0, 4533297), at azimuth 0.79. That's within the rounding that's allowed, and is unlikely to hurt anyone.
