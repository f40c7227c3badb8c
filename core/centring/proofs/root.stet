// Why a rounded quotient is near the exact one. Multiplying a number by its own size keeps its
// order, so these compare with a square root without taking one.

part of root

// The same as bound <= dividend / √square.
spec fn is_at_most(bound: Int, dividend: Int, square: Int) -> Bool {
  bound * max(bound, -bound) * square <= dividend * max(dividend, -dividend)
}

// It's within two units, plus a part in 10¹⁸, of dividend / √square.
pub spec fn is_near_quotient(quotient: Int, dividend: Int, square: Int) -> Bool {
  error = 2 + max(quotient, -quotient) / 1_000_000_000_000_000_000
  is_at_most(quotient - error, dividend, square)
    and is_at_most(-quotient - error, -dividend, square)
}

pub spec fn Root.rounds_to(self, dividend: Int, quotient: Int) -> Bool {
  -@numerator <= 2 * (quotient * @numerator - dividend * @denominator) <= @numerator
}

proof fn squares_keep_order(a: Int, b: Int) {
  require 0 <= a <= b
  claim a * a <= b * b
}

// The exact root is between the numerator and one less, so a bound that holds of both holds of it.
proof fn bounds_the_quotient(bound: Int, dividend: Int, root: Root, square: Int) {
  spec (n, d) = (root.numerator, root.denominator)

  require root.is_of(square), square > 0
  require bound * n <= dividend * d, bound * (n - 1) <= dividend * d

  claim is_at_most(bound, dividend, square)

  if bound >= 0 {
    squares_keep_order(bound * n, dividend * d)
    prove bound * bound * (square * d * d) <= bound * bound * (n * n)
    prove bound * bound * square <= dividend * dividend
  } else if dividend < 0 {
    squares_keep_order(-dividend * d, -bound * (n - 1))
    prove bound * bound * ((n - 1) * (n - 1)) <= bound * bound * (square * d * d)
    prove dividend * dividend <= bound * bound * square
  }
}

pub proof fn rounding_is_near(quotient: Int, dividend: Int, root: Root, square: Int) {
  require root.is_of(square), square > 0, root.rounds_to(dividend, quotient)
  claim is_near_quotient(quotient, dividend, square)

  error = 2 + max(quotient, -quotient) / 1_000_000_000_000_000_000
  bounds_the_quotient(quotient - error, dividend, root, square)
  bounds_the_quotient(-quotient - error, -dividend, root, square)  // This is the upper bound.
}

// A quotient that's raised to one more than the size of a smaller one is still near.
pub proof fn raising_is_near(
  high: Int,
  high_dividend: Int,
  low: Int,
  low_dividend: Int,
  root: Root,
  square: Int,
) {
  require root.is_of(square), square > 0
  require root.rounds_to(high_dividend, high), root.rounds_to(low_dividend, low)
  require -high_dividend < low_dividend < high_dividend
  claim is_near_quotient(max(high, max(low, -low) + 1), high_dividend, square)

  raised = max(high, max(low, -low) + 1)
  error = 2 + raised / 1_000_000_000_000_000_000
  prove high * root.numerator <= raised * root.numerator
  bounds_the_quotient(raised - error, high_dividend, root, square)
  bounds_the_quotient(-raised - error, -high_dividend, root, square)  // This is the upper bound.
}

// Only a quotient of less than √½ rounds to zero.
pub proof fn zero_is_small(dividend: Int, root: Root, square: Int) {
  spec (n, d) = (root.numerator, root.denominator)

  require root.is_of(square), root.rounds_to(dividend, 0)

  claim 2 * dividend * dividend < square

  squares_keep_order(2 * max(dividend, -dividend) * d, n)
}
