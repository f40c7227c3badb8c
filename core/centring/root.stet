// Divides by a square root in integers. A float's 53 bits would move a large momentum that's
// centred already, and could round one that just fits to one that doesn't.

part proofs/root

// A square root, as a fraction. It's exact if the root is a whole number, and otherwise is too high
// by less than a part in 2⁶².
pub type Root { numerator: i128, denominator: i128 }
  claim @numerator > 0

pub spec fn Root.is_of(self, square: Int) -> Bool {
  @numerator > 1 << 62
    and @denominator >= 1
    and (@numerator - 1) * (@numerator - 1) < square * @denominator * @denominator
    and square * @denominator * @denominator <= @numerator * @numerator
}

pub fn Root.new(square: i128) -> Root {
  require square > 0
  claim result.is_of(square)

  var scaled = square, denominator: i128 = 1
  while scaled <= 1 << 124 {
    invariant denominator >= 1 and scaled == square * denominator * denominator

    scaled *= 4
    denominator *= 2
  }

  Root { numerator: floor_root(scaled - 1) + 1, denominator }
}

// Newton's method, from above.
fn floor_root(square: i128) -> i128 {
  require square > 0
  claim result > 0 and result * result <= square < (result + 1) * (result + 1)

  var root: i128 = 1 << 64
  while root > square / root { root = (root + square / root) / 2 }
  root
}

// Rounds the quotient to a whole number, and returns none if that doesn't fit in an Int.
pub fn divided(dividend: i128, root: Root) -> Int? {
  claim if result is some(quotient) { root.rounds_to(dividend, quotient) }

  Int.of(try dividend.mul_div(root.denominator, root.numerator, :half_up))
}
