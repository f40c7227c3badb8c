import ../../demo/collisions { particle }

test "a close call has a best step, unless it has a tie or no steps at all" {
  particles = [particle(9.0, 0.0, 0.0), particle(1.0, 0.3, 0.0), particle(1.0, -0.3, 0.0)]
  expect clear_best([(0, 0), (1, 0), (0, 1)], at => particles[at], :anti_kt, 0.4) == (0, 1)
  expect clear_best([(0, 0), (0, 1), (0, 2)], at => particles[at], :anti_kt, 0.4) is none
  expect clear_best([], at => particles[at], :anti_kt, 0.4) is none
}
