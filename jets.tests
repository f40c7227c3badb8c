import math { pi }
import random
import ./core/careful/careful
import ./core/steps { Measure }
import ./demo/collisions { collision, gev, particle, spray }
import ./test/helpers/accounting { has_each_once }
import ./test/helpers/generators { lattice, of, of_any_size }
import ./test/helpers/replay { plain_power, replayed }
import ./test/plain/plain { Group, Plain, plain_flaw }

fn memberships(event: Event) -> List<List<Int>> { members_of(event.jets) }

fn members_of(jets: [Jet]) -> List<List<Int>> {
  jets.map(jet => jet.particles.map(index => Int(index))).sorted()
}

fn reasons(event: Event) -> List<(Size, Reason)> {
  event.rejected.map(entry => (entry.particle, entry.reason))
}

// Expects the rules that hold of every event, whatever its ties.
fn expect_sound(particles: [Momentum], event: Event) {
  rejected = event.rejected.map(entry => entry.particle)
  everything = event.jets.flat_map(jet => jet.particles) + rejected
  expect has_each_once(everything, particles.size)
  expect rejected.is_sorted()
  for at, jet in event.jets {
    expect at == 0 or event.jets[at - 1].momentum().pt() >= jet.momentum().pt()
    expect jet.momentum() == Momentum.total(jet.particles.map(index => particles[index]))
    expect_sound_tree(particles, jet)
  }
}

fn expect_sound_tree(particles: [Momentum], jet: Jet) {
  expect jet.particles.is_sorted()
  for at, index in jet.particles {
    expect jet.tree[at] == Node { momentum: particles[index], origin: :particle(index) }
  }

  var branches = List<Int>()
  for node in jet.tree[jet.particles.size..] {
    :merge(harder, softer) = node.origin else panic("the particles come first")
    expect jet.tree[harder].momentum.pt() >= jet.tree[softer].momentum.pt()
    branches.extend([harder, softer])
  }

  // Every node but the root is a branch of exactly one merge.
  expect branches.sorted() == List.filled_by(jet.tree.size - 1, at => at)
}

// The plain version's jets of the particles with these indexes. If near ties were reported, it goes
// the way that each report says, once it has seen that the tie is a real one.
fn plain_groups(
  particles: [Momentum],
  indexes: [Size],
  measure: Measure,
  radius: Radius,
  reported: [NearTie],
) -> List<Group> {
  momenta = indexes.map(index => particles[index])
  groups = if reported.is_empty() {
    plain.plain_jets(momenta, plain_power(measure), radius)
  } else {
    taken = careful.history(momenta, measure, radius)
    expect reported.map(tie => names_in(tie))
      == taken.near_ties.map(tie => names_in(tie).map(at => indexes[at]))
    replayed(Plain(momenta, plain_power(measure), radius), taken)
  }

  groups.map(group => Group { ..group, members: group.members.map(at => Int(indexes[at])) })
}

fn names_in(tie: NearTie) -> List<Size> { names_of(tie.chosen) + names_of(tie.rival) }

fn names_of(step: Step) -> List<Size> {
  match step {
    :merge(a, b) => [a, b]
    :finish(a) => [a, a]
  }
}

fn expect_plain_event(particles: [Momentum], radius: Radius, min_pt: Threshold) {
  event = cluster(particles, radius, min_pt)
  expect_sound(particles, event)

  flaws = particles.map(plain_flaw)
  accepted = List.filled_by(particles.size, at => Size(at)).filter(at => flaws[at] is none)
  groups = plain_groups(particles, accepted, :anti_kt, radius, event.near_ties)
  hard = groups.filter(group => plain.pt_of(group) >= min_pt)
  expect memberships(event) == plain.memberships(hard)
  expect event.rejected.all(entry => entry.reason == (flaws[entry.particle] else :soft_jet))
}

fn expect_plain_trim(particles: [Momentum], jet: Jet, radius: Radius, min_fraction: Fraction) {
  trimmed = trim(jet, radius, min_fraction)
  lost = Momentum.total(trimmed.removed.map(branch => branch.momentum()))
  expect trimmed.momentum.plus(lost) == jet.momentum()
  expect trimmed.momentum == Momentum.total(trimmed.particles().map(index => particles[index]))
  branches = trimmed.kept + trimmed.removed
  for branch in branches { expect_sound_tree(particles, branch) }

  groups = plain_groups(particles, jet.particles, :kt, radius, trimmed.near_ties)
  expect members_of(branches) == plain.memberships(groups)
  expect trimmed.particles().map(index => Int(index)) == plain.plain_trim(groups, min_fraction)
}

// A few of these have no direction, and many are in ties.
fn small_whole_momenta(edit rng: random.Rng, count: Size) -> List<Momentum> {
  var particles = List<Momentum>()
  for _ in 0..count {
    (px, py, pz) = (rng.between(-2, 2), rng.between(-2, 2), rng.between(-2, 2))
    particles.push(Momentum { px, py, pz, energy: rng.between(1, 5) })
  }

  particles
}

expect cluster([]) == Event { jets: [], rejected: [], near_ties: [] }

test "a hard particle gathers its neighbors before they can gather each other" {
  particles = [
    particle(1.0, 0.55, 0.0),
    particle(1.1, 0.35, 0.0),
    particle(100.0, 0.0, 0.0),
    particle(2.0, 0.0, 0.1),
  ]
  event = cluster(particles)
  expect event.jets.map(jet => jet.particles) == [[1, 2, 3], [0]]
  expect event.jets[0].tree.map(node => node.origin)
    == [:particle(1), :particle(2), :particle(3), :merge(1, 2), :merge(3, 0)]
}

test "a jet can lie across ±π, or across 0" {
  seam = each(0.0, pi)
  event = cluster([particle(50.0, 0.0, seam - 0.1), particle(5.0, 0.0, seam + 0.1)])
  expect memberships(event) == [[0, 1]]
}

test "turning a collision around the beam, or mirroring it, changes no jet" (seed: u32) {
  var rng = random.new(seed)
  var particles = collision(edit rng, 300)
  original = cluster(particles)
  for _ in 0..3 {
    particles = particles.map(p => Momentum { ..p, px: -p.py, py: p.px, pz: -p.pz })
    expect memberships(cluster(particles)) == memberships(original) or original.near_ties.size > 0
  }
}

test "jets and rejections match the plain version's" (seed: u32) {
  var rng = random.new(seed)
  particles = collision(edit rng, rng.below(120))
  expect_plain_event(particles, 0.1 + rng.float(), F64(gev * rng.below(3)))
}

test "jets and branches match the plain version's past every near tie of a lattice" (seed: u32) {
  var rng = random.new(seed)
  at_rest = Momentum { px: 0, py: 0, pz: 0, energy: 1 }
  nodes = lattice(edit rng, rng.between(1, 40), jitter: 0.0)
  particles = [at_rest, nodes[0], nodes[0]] + nodes
  radius = 0.1 * F64(rng.between(2, 8))
  event = cluster(particles, radius)
  expect not event.near_ties.is_empty()
  expect_plain_event(particles, radius, 2e15 * F64(rng.below(4)))
  for jet in event.jets { expect_plain_trim(particles, jet, 0.2, 0.1 * rng.float()) }
}

test "an ordinary collision has no near ties, and matches the plain version" {
  set_time_limit(120s)
  var rng = random.new(1)
  particles = collision(edit rng, 600)
  event = cluster(particles)
  expect event.near_ties.is_empty()
  expect memberships(event) == plain.memberships(plain.plain_jets(particles, plain.anti_kt, 0.4))
}

test "each rejected particle has its reason, and a jet at the threshold is kept" {
  particles = [
    particle(19.0, 3.0, 0.0),
    Momentum { px: 0, py: 0, pz: 5, energy: 9 },
    particle(20.0, 0.0, 0.0),
    Momentum { px: 1, py: 0, pz: -9, energy: 9 },
    Momentum { px: 1, py: 0, pz: 0, energy: Int.min_value() },
  ]

  event = cluster(particles, min_pt: F64(20 * gev))
  expect memberships(event) == [[2]]
  expect reasons(event) == [(0, :soft_jet), (1, :along_beam), (3, :no_rapidity), (4, :no_rapidity)]
}

test "a jet of 500 GeV that's exactly at the threshold is kept" {
  unit = 100_000_003
  hard = Momentum { px: 3 * unit, py: 4 * unit, pz: 0, energy: 5 * unit }
  expect memberships(cluster([hard], min_pt: F64(5 * unit))) == [[0]]
}

test "a near tie names particles by the caller's indexes" {
  at_rest = Momentum { px: 0, py: 0, pz: 0, energy: 1 }
  event =
    cluster([at_rest, particle(9.0, 0.0, 0.0), particle(1.0, 0.3, 0.0), particle(1.0, -0.3, 0.0)])
  expect event.near_ties == [NearTie { chosen: :merge(1, 2), rival: :merge(1, 3) }]
}

test "a rejected jet's near tie is reported" {
  particles = [of(9000, 0, 0, 9000), of(2400, 700, 0, 2500), of(2400, -700, 0, 2500)]
  event = cluster(particles, min_pt: 20_000.0)
  expect event.jets.is_empty()
  expect reasons(event) == [(0, :soft_jet), (1, :soft_jet), (2, :soft_jet)]
  [tie] = event.near_ties else panic("there should be one near tie")
  expect Set.of([tie.chosen, tie.rival]) == Set.of([Step.merge(0, 1), :merge(0, 2)])
}

test "rounding to whole units decides towers that are a radius apart, with no near tie" {
  apart = cluster([
    Momentum { px: 50_000_000, py: 0, pz: 15_226_015, energy: 52_266_926 },
    Momentum { px: 18_421_220, py: 7_788_367, pz: 6_090_406, energy: 20_906_770 },
  ])
  turned = cluster([
    Momentum { px: 49_003_329, py: 9_933_467, pz: 15_226_015, energy: 52_266_926 },
    Momentum { px: 16_506_712, py: 11_292_849, pz: 6_090_406, energy: 20_906_770 },
  ])
  expect memberships(apart) == [[0], [1]] and memberships(turned) == [[0, 1]]
  expect apart.near_ties.is_empty() and turned.near_ties.is_empty()
}

test "momenta may add up to the largest Int, and no more" {
  large = Momentum { px: Int.max_value() - 1, py: 0, pz: 0, energy: Int.max_value() - 1 }
  small = Momentum { px: 1, py: 0, pz: 0, energy: 1 }
  expect cluster([large, small]).jets[0].momentum().px == Int.max_value()
  expect cluster([large, small, small]) fails TooLarge { particle: 2 }
  expect cluster([Momentum { ..small, py: Int.min_value() }]) fails TooLarge { particle: 0 }
}

test "particles that have no direction don't count toward TooLarge" {
  most = Int.max_value()
  particles = [of(0, 0, 0, most), of(1, 0, most, most), of(most, 0, 0, most)]
  event = cluster(particles)
  expect memberships(event) == [[2]] and reasons(event) == [(0, :along_beam), (1, :no_rapidity)]
  expect cluster(particles + [of(1, 0, 0, 1)]) fails TooLarge { particle: 3 }
  expect "{TooLarge { particle: 3 }}"
    == "the momenta up to particle 3 add up to more than an Int holds, so use a larger unit"
}

test "any momenta, with any radius, are accounted for or too large" (
  particles: List<Momentum>,
  radius: Radius,
  min_pt: Threshold,
) {
  event = cluster(particles, radius, min_pt) catch _ {
    limit = Int.max_value() / particles.size
    expect particles.any(p => [p.px, p.py, p.energy].any(part => i128(part).abs() > limit))
    return
  }

  expect_sound(particles, event)
}

test "small whole momenta, which are full of ties, are accounted for" (seed: u32) {
  var rng = random.new(seed)
  particles = small_whole_momenta(edit rng, rng.below(200))
  expect_sound(particles, cluster(particles, 0.01 + 4.0 * rng.float(), min_pt: 3.0))
}

test "small whole momenta match the plain version past every near tie" (seed: u32) {
  var rng = random.new(seed)
  particles = small_whole_momenta(edit rng, rng.below(40))
  radius = 0.01 + 4.0 * rng.float()
  expect_plain_event(particles, radius, F64(rng.below(4)))
  for jet in cluster(particles, radius).jets {
    expect_plain_trim(particles, jet, 0.01 + rng.float(), rng.float())
  }
}

test "trimming keeps both prongs of a jet across ±π, and removes the stray particle" {
  particles = [
    particle(1.0, 3.0, 0.0),
    particle(60.0, 0.0, pi - 0.15),
    particle(30.0, 0.0, pi + 0.15),
    particle(1.0, 0.3, pi),
    particle(1.0, 0.05, pi + 0.15),
  ]

  trimmed = trim(cluster(particles).jets[0])
  expect trimmed.kept.map(branch => branch.particles) == [[1], [2, 4]]
  expect trimmed.removed.map(branch => branch.particles) == [[3]]
  expect trimmed.particles() == [1, 2, 4]
}

test "a branch can be trimmed again" {
  core = of(100_000, 0, 0, 100_000)
  particles = [of(0, 0, 5, 5), core, of(3990, 400, 0, 4010), of(24_000, 7000, 0, 25_000)]
  [jet] = cluster(particles).jets else panic("there should be one jet")
  trimmed = trim(jet)
  expect trimmed.kept.map(branch => branch.particles) == [[1, 2], [3]]
  expect trimmed.removed.is_empty()

  again = trim(trimmed.kept[0], radius: 0.05)
  expect members_of(again.kept) == [[1]] and members_of(again.removed) == [[2]]
  expect again.momentum == core
}

test "a branch with exactly the least fraction stays, and so does the hardest" {
  core = Momentum { px: 93, py: 0, pz: 0, energy: 93 }
  jet = cluster([core, Momentum { px: 7, py: 0, pz: 2, energy: 7 }]).jets[0]
  expect trim(jet, min_fraction: 0.07).particles() == [0, 1]
  expect trim(jet, min_fraction: 0.0701).particles() == [0]
  expect trim(jet, min_fraction: 1.0).momentum == core
}

test "a branch with exactly the least fraction stays when it's off the axes too" {
  core = Momentum { px: 95, py: 285, pz: 0, energy: 380 }
  jet = cluster([core, Momentum { px: 5, py: 15, pz: 8, energy: 28 }]).jets[0]
  expect trim(jet).particles() == [0, 1]
}

test "any branch stays at exactly its own fraction, and goes at a little more" (seed: u32) {
  var rng = random.new(seed)
  Momentum { px, py, .. } = of_any_size(edit rng, 50)
  whole = rng.between(3, 1000)
  share = rng.between(1, (whole - 1) / 2)
  core = Momentum { px: (whole - share) * px, py: (whole - share) * py, pz: 0, energy: 10 }
  jet = cluster([core, Momentum { px: share * px, py: share * py, pz: 3, energy: 10 }]).jets[0]
  fraction = F64(share) / F64(whole)
  expect trim(jet, min_fraction: fraction).particles() == [0, 1]
  expect trim(jet, min_fraction: fraction * (1.0 + 3e-15)).particles() == [0]
}

test "by default, a branch with just under a twentieth is removed" {
  core = Momentum { px: 9501, py: 0, pz: 0, energy: 9501 }
  jet = cluster([core, Momentum { px: 499, py: 0, pz: 150, energy: 521 }]).jets[0]
  expect trim(jet).removed.map(branch => branch.particles) == [[1]]
}

test "branches that tie for the hardest all stay" {
  left = Momentum { px: 100, py: 15, pz: 0, energy: 102 }
  soft = Momentum { px: 10, py: 0, pz: 3, energy: 11 }
  trimmed = trim(cluster([left, Momentum { ..left, py: -15 }, soft]).jets[0], min_fraction: 0.6)
  expect trimmed.near_ties.is_empty() and trimmed.particles() == [0, 1]
}

test "branches of 1 TeV that tie for the hardest both stay" {
  unit = 40_000_023
  east = Momentum { px: 25 * unit, py: 0, pz: 0, energy: 25 * unit }
  jet = cluster([east, Momentum { ..east, px: 24 * unit, py: 7 * unit }]).jets[0]
  expect trim(jet, min_fraction: 0.6).particles() == [0, 1]
}

test "a jet with no transverse momentum has no weak branches" {
  east = Momentum { px: 5, py: 0, pz: 0, energy: 5 }
  jet = cluster([east, Momentum { ..east, px: -5 }], radius: 4.0).jets[0]
  expect trim(jet).particles() == [0, 1]
}

test "trimming reports its own near ties" {
  event = cluster([particle(1.0, 3.0, 0.0), particle(9e9, 0.0, 0.0), particle(1e8, 0.2, 0.0)])
  expect event.near_ties.is_empty()
  [tie] = trim(event.jets[0]).near_ties else panic("there should be one near tie")
  expect Set.of([tie.chosen, tie.rival]) == Set.of([Step.finish(2), :merge(1, 2)])
}

test "a jet is trimmed even if one merge upsets every plan, just before a tie" {
  var rng = random.new(1)
  (near, far) = ([-0.016, 0.016], [-0.032, 0.0, 0.032])

  // The hard particles make an even zigzag. The four of about 4 GeV merge in pairs, and then with
  // each other, while every other cluster is planning to merge with one of them.
  particles = near.map(azimuth => particle(100.0, 0.15, azimuth))
    + [particle(4.0, 0.0, 0.02), particle(4.0, 0.0, -0.02)]
    + far.map(azimuth => particle(100.0, 0.162, azimuth))
    + [particle(10.0, 0.0, 0.21), particle(4.1, 0.001, 0.02), particle(4.1, 0.002, -0.02)]
    + spray(edit rng, 23, particle(1.0, -0.5, 0.0), width: 0.005)
  [jet] = cluster(particles, radius: 1.0).jets else panic("there should be one jet")
  expect_plain_trim(particles, jet, 0.2, 0.05)
}

test "trimming matches the plain version, and accounts for all that it removes" (seed: u32) {
  var rng = random.new(seed)
  particles = collision(edit rng, rng.below(150))
  (radius, min_fraction) = (0.05 + 0.3 * rng.float(), 0.3 * rng.float())
  for jet in cluster(particles, radius: 1.0).jets {
    expect_plain_trim(particles, jet, radius, min_fraction)
  }
}

test "the widest radius makes one jet, and the narrowest makes a jet of each particle" {
  var rng = random.new(2)
  particles = collision(edit rng, 100)
  [everything] = cluster(particles, F64.max_value()).jets else panic("there should be one jet")
  expect trim(everything, F64.max_value()).kept[0].particles.size == 100
  expect cluster(particles, F64.smallest_normal()).jets.size == 100
}

test "a particle that's so soft that rounding leaves it no rapidity is rejected" {
  var rng = random.new(3_285_122_830)
  particles = spray(edit rng, rng.between(65, 100), particle(100.0, 2.0, pi), width: 0.7)
  event = cluster(particles)
  expect_sound(particles, event)
  expect event.rejected.map(entry => particles[entry.particle].has_rapidity()) == [false]
}
