# Reviews

## 2027-01-08, after centring was added
**No bug was found.** The package was called from a separate program, as a user would call it.

### What was tried
- **Clustering, trimming and centring,** on 49,000 events of up to 2,500 particles. Every step was replayed by an independent version in 80-bit floats, and every centred particle was compared with its value in big integers. The events had sprays, rings, lines, lattices, copies, heavy particles, jets across ±π and at the beam's edge, momenta up to the largest Int, and pairs as little as 10⁻¹⁴ from the radius.
- **Pileup correction,** on 5,700 such events. The densities, each probe's jet, the corrected momenta, the rejections and the trimming matched an independent version.
- **The quick searches against the careful one,** on 200,000 events of mixed shapes, half of them without AVX-512. They never differed.
- **Time,** on 19 shapes of 10,000 particles at three radii, and some of 40,000 and a million. None grew much faster than the square of the size. Two were slower than README.md's rough times suggest: trimming 10,000 particles that are within about 10⁻⁶ of each other took 5.6 s, and trimming every jet of a million evenly spread ones took 6.8 s.
- README.md's three examples print what it shows. A radius, threshold, fraction or limit that's out of range or a NaN is refused.

### For the owner to decide
None of these breaks a stated rule. A momentum is (px, py, pz, energy).

1. **Centring can change what trimming keeps, with no near tie reported.** This matters for particles on a grid, such as calorimeter towers, where many separations are equal. (−4520843, −2420621, 772103, 5185901), (−5252598, −4349241, −1026766, 6896371) and (−85061, −25531, 13372, 89811) are towers of a 0.1 grid, in keV. With the defaults, `trim` keeps all three, but after `centre` it removes the last. That happened to 115 of 2,000 jets on a 0.1 grid, to 43 of 2,000 on a 0.087 grid, and to none of 4,000 off a grid. Near ties allow for the rounding of floats, but centring rounds to whole units. Is a warning in README.md enough, or should trimming a centred jet report these as near ties?
2. **A rapidity limit that the particles don't fill leaves the pileup in, without warning.** With one particle of 50 GeV among 3,000 of 0.5 GeV up to a rapidity of 2.5, and a threshold of 20 GeV, a limit of 2.5 gives one jet of 56 GeV. A limit of 6 gives a density of 0 and 33 jets, the hardest of 80 GeV. The ticket asked for this median, and README.md says to choose the limit with care. Should a call say when most of its cells are empty?
3. **A centred merge can list its branches the other way round,** which a classifier that reads the tree would see. In the jet of (10, 1, 0, 11), (10, 0, 0, 11) and (3, 1, 0, 4), `:merge(0, 1)` becomes `:merge(1, 0)`. It happened in none of 2,000 ordinary jets in keV. This is the first open question in NOTES.md.

The second open question there, on `TooLarge` for a tree that fits, behaves as it's described. It needs momenta that add up to nearly 10¹⁹, so it's unlikely to hurt anyone.
