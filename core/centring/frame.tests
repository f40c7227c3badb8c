import random
import ../../test/helpers/generators { of, of_any_size }

expect Frame(of(3, 4, 3, 5)).moved(of(44_800, 66_400, 62_650, 101_750))
  == of(80_000, 4_000, 2_000, 80_200)

expect Frame(of(0, 0, 3, 5)).moved(of(-7, 9, 750, 1250)) == of(-7, 9, 0, 1000)

test "a momentum of any size lies along x in its own frame, and then stays as it is" (seed: u32) {
  var rng = random.new(seed)
  for bits in 1..=62 {
    jet = of_any_size(edit rng, bits)
    moved = Frame(jet).moved(jet) else panic("it fits")
    expect moved.px > 0 and moved.py == 0 and moved.pz == 0 and moved.has_rapidity()
    expect Frame(moved).moved(moved) == moved
  }
}

test "the momentum that's closest to the beam keeps its mass" {
  edge = of(1, 0, each(-1, 1) * (Int.max_value() - 1), Int.max_value())
  expect Frame(edge).moved(edge) == of(1, 0, 0, 1 << 32)
}

test "a particle that's boosted toward the beam keeps a rapidity" {
  side = each(-1, 1)
  expect Frame(of(1, 0, side * 99, 101)).moved(of(1, 0, 0, 1)) == of(1, 0, -side * 5, 6)
}

test "the softest particle keeps some transverse momentum, however it's turned" {
  moved = Frame(of(each(-4..5), each(-4..5), 0, 9)).moved(of(1, 0, 0, 1)) else panic("it fits")
  expect moved.pt() > 0.0
}

test "a part that doesn't fit is none" {
  most = Int.max_value()
  expect Frame(of(1, 1, 0, 1)).moved(of(most, each(-most, most), 0, 1)) is none
  expect Frame(of(1, 0, -3, 5)).moved(of(1, 0, 0, most)) is none
}
