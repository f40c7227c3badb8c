import random
import ../../test/helpers/generators { of, of_any_size }
import ../../test/plain/plain_pileup { expect_plain_correction }

test "a share of zero leaves any jet as it is" {
  raw = each(of(0, 0, 0, 9), of(30, 40, 0, 1), of(3, 4, 12, 13))
  expect corrected(raw, zero) == raw
}

test "a share with exactly the jet's pt leaves nothing, and one with any less leaves something" {
  unit = each(1, 1 << 58)
  raw = of(3 * unit, 4 * unit, 0, 20 * unit)
  expect corrected(raw, of(0, -5 * unit, 0, 5 * unit)) == zero
  expect corrected(raw, of(3 * unit, 4 * unit - 1, 0, 5 * unit)) == of(0, 1, 0, 15 * unit)
}

expect corrected(of(0, 0, 0, 9), of(0, 0, 0, 1)) == zero

test "a difference stays if it has just enough energy, and otherwise is made massless" {
  raw = of(40, 40, 60, 100)
  expect corrected(raw, of(10, 0, -60, 0)) == of(30, 40, 38, 63)
  expect corrected(raw, of(10, 0, 60, 50)) == of(30, 40, 0, 50)
  expect corrected(raw, of(10, 0, 60, 51)) == of(30, 40, 38, 63)
  expect corrected(raw, of(10, 0, 60, 900)) == of(30, 40, 38, 63)
}

test "a jet that's left very soft near the beam still has a rapidity" {
  side = each(-1, 1)
  expect corrected(of(1000, 0, side * 10_018, 10_068), of(999, 0, 0, 9000))
    == of(1, 0, side * 10, 11)
}

test "a corrected momentum that doesn't fit is none" {
  most = Int.max_value()
  expect corrected(of(most, 0, 0, most), of(-1, 0, 0, 1)) is none
  expect corrected(of(1 << 60, 0, 999, 1000), of(1, 0, 0, 1)) is none
}

test "momenta of any size are corrected by the plain version's rules" (seed: u32) {
  var rng = random.new(seed)
  bits = rng.between(2, 36)
  for _ in 0..100 {
    (raw, share) = (of_any_size(edit rng, bits), of_any_size(edit rng, bits))
    expect_plain_correction(corrected(raw, share) else panic("it fits"), raw, share)
  }
}
