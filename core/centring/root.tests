import random

expect divided(10, Root(2)) == 7
expect divided(-11, Root(2)) == -8
expect divided(0, Root(i128.max_value())) == 0

test "dividing by a whole root is exact, up to the ends of an Int" {
  root: i128 = each(1, 3, 1_000_000_007, Int.max_value())
  quotient = each(1, -1, (1 << 53) + 1, Int.max_value(), Int.min_value())
  expect divided(root * quotient, Root(root * root)) == quotient
}

test "a quotient that's just within an Int fits, and one that's beyond it doesn't" {
  most: i128 = Int.max_value()
  expect divided(most * most - 1, Root(most * most - 1)) == Int.max_value()
  expect divided(most + 1, Root(1)) is none
  expect divided(each(i128.min_value(), i128.max_value()), Root(2)) is none
}

test "a root of any size is rounded down" (seed: u32) {
  var rng = random.new(seed)
  for bits in 1..=62 {
    root: i128 = 2 + rng.below(1 << bits)
    expect floor_root(root * root) == root and floor_root(root * root - 1) == root - 1
  }
}
