// Centring, as a caller sees it.

import jets { Jet, Momentum, Radius, TooLarge, centre, cluster, cluster_corrected, trim }
import ../../demo/collisions { gev, particle }
import ../helpers/generators { carpet, of }

fn only_jet(particles: [Momentum], radius: Radius = 0.4) -> Jet {
  [jet] = cluster(particles, radius).jets else panic("there should be one jet")
  jet
}

fn leaves(jet: Jet) -> List<Momentum> { jet.tree[..jet.particles.size].map(node => node.momentum) }

fn three_prongs() -> Jet {
  down_the_beam = of(0, 0, 5000, 5000)
  prongs = [
    of(44_800, 66_400, 62_650, 101_750),
    of(15_200, 13_600, 11_775, 23_625),
    of(1200, 1600, 2975, 3625),
  ]

  only_jet([down_the_beam] + prongs, radius: 1.0)
}

test "one particle ends up along x, and centring it again leaves it there" {
  centred = centre(only_jet([of(60_000, 80_000, 75_000, 125_000)]))
  expect centred.momentum() == of(100_000, 0, 0, 100_000)
  expect centre(centred) == centred
}

test "a jet of two particles that's exactly centred is left as it is" {
  jet = only_jet([of(60_000, -9000, 4000, 60_803), of(30_000, 9000, -4000, 31_575)], radius: 1.0)
  expect centre(jet) == jet
}

test "a particle keeps its mass" {
  expect centre(only_jet([of(0, -24_000, -30_000, 50_000)])).momentum() == of(24_000, 0, 0, 40_000)
}

test "a jet across ±π is turned, and not mirrored" {
  centred = centre(only_jet([of(-60_000, 9000, 0, 60_671), of(-30_000, -9000, 0, 31_321)], 1.0))
  expect leaves(centred) == [of(60_000, -9000, 0, 60_671), of(30_000, 9000, 0, 31_321)]
  expect centred.momentum() == of(90_000, 0, 0, 91_992)
}

test "a centred jet keeps the caller's indexes, and its merges" {
  centred = centre(three_prongs())
  expect centred.particles == [1, 2, 3]
  expect centred.tree.map(node => node.origin)
    == [:particle(1), :particle(2), :particle(3), :merge(0, 1), :merge(3, 2)]
  expect leaves(centred)
    == [of(80_000, 4000, 2000, 80_200), of(20_000, -4000, -3000, 20_700), of(2000, 0, 1000, 2300)]
  expect centred.momentum() == of(102_000, 0, 0, 103_200)
}

test "a centred jet can be trimmed" {
  trimmed = trim(centre(three_prongs()), radius: 0.2, min_fraction: 0.05)
  expect trimmed.kept.map(branch => branch.particles) == [[1], [2]]
  expect trimmed.removed.map(branch => branch.particles) == [[3]]
  expect trimmed.momentum == of(100_000, 0, -1000, 100_900)
}

test "a jet near the beam loses no precision" {
  side = each(-1, 1)
  jet = only_jet([
    of(40_000_000, 0, side * 22_999_999_999_981, 23_000_000_000_019),
    of(40_000_000, 0, side * 18_999_999_999_977, 19_000_000_000_023),
  ])

  expect leaves(centre(jet))
    == [side, -side].map(sign => of(40_000_000, 0, sign * 4_000_000, 42_000_000))
}

test "a jet with no transverse momentum is only boosted" {
  jet = only_jet([of(1000, 0, 750, 1250), of(-1000, 0, 750, 1250)], radius: 4.0)
  expect leaves(centre(jet)) == [of(1000, 0, 0, 1000), of(-1000, 0, 0, 1000)]
}

test "a branch can be centred, and so can the raw jet of a corrected one" {
  branch = centre(trim(three_prongs()).removed[0])
  expect branch.particles == [3] and branch.momentum() == of(2000, 0, 0, 2071)

  event = cluster_corrected(carpet(1.0) + [particle(100.0, 0.25, 0.26)], 1.0)
  raw = centre(event.jets[0].raw)
  expect raw.particles == [30, 48] and (raw.momentum().px - 101 * gev).abs() <= 4
}

test "two branches that end up equally hard keep their places in a merge" {
  centred = centre(only_jet([of(8, 8, 0, 12), of(7, 9, 0, 12)]))
  expect leaves(centred) == [of(11, -1, 0, 12), of(11, 1, 0, 12)]
  expect centred.root().origin == :merge(1, 0)
}

test "if rounding reverses two branches, their merge still has the harder first" {
  jet = only_jet([of(10, 1, 0, 11), of(10, 0, 0, 11), of(3, 1, 0, 4)])
  centred = centre(jet)
  expect leaves(centred) == [of(10, 0, 0, 11), of(10, -1, 0, 11), of(3, 1, 0, 4)]
  expect jet.tree[3..].map(node => node.origin) == [:merge(0, 1), :merge(3, 2)]
  expect centred.tree[3..].map(node => node.origin) == [:merge(1, 0), :merge(3, 2)]
}

const quintillion = 1_000_000_000_000_000_000

test "a particle that doesn't fit once it's turned is too large" {
  jet = only_jet([of(7 * quintillion, 7 * quintillion, 0, 1)])
  expect centre(jet) fails TooLarge { particle: 0 }
}

test "a jet is too large if its particles fit, but their sum doesn't" {
  half = of(4 * quintillion, 4 * quintillion, 0, 1)
  expect centre(only_jet([half, half])) fails TooLarge { particle: 1 }
}

test "a jet is too large if its tree fits, but trimming could overflow" {
  // The soft particle merges first, and offsets the hard ones, but trimming could remove it.
  hard = of(34 * (quintillion / 10), 34 * (quintillion / 10), 0, 1000)
  soft = of(-quintillion, -quintillion, 0, 1000)
  jet = only_jet([hard, soft, Momentum { ..hard, pz: 999 }], radius: 10.0)
  expect jet.tree[3].origin == :merge(0, 1)
  expect trim(jet, min_fraction: 0.5).particles() == [0, 2]
  expect centre(jet) fails TooLarge { particle: 2 }
}

test "a jet that only just fits is centred" {
  most = Int.max_value()
  centred = centre(only_jet([of(0, most - 1, 0, most - 1), of(0, 1, 0, 1)]))
  expect leaves(centred) == [of(most - 1, 0, 0, most - 1), of(1, 0, 0, 1)]
  expect trim(centred).momentum == of(most, 0, 0, most)
  expect centre(only_jet([of(most, 0, 1, most)])).momentum() == of(most, 0, 0, most)
}
