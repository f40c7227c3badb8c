import random
import ../tests/generators { random_points }
import ./position { grain }

test "a shortlist has every partner that's below its horizon" (seed: u32) {
  var rng = random.new(seed), list = Shortlist()
  count = rng.between(1, 200)
  points = random_points(edit rng, count, 1 << 26)
  var (sorted, _) = Belts.of(points, count, 0.1 + 2.0 * rng.float())
  slot = u32(rng.below(count))
  var from = sorted.point_at(slot)
  sorted.vacate(slot)
  if list.fill(sorted, from, F32(2.0 * rng.float() / grain)) > places { return }

  from.position.rapidity += i32(rng.below(1 << rng.below(26)))
  from.weight *= F32(1.0 - 0.9 * rng.float())
  sorted.store(slot, from)
  horizon = list.horizon(from)
  var listed = List<Slot>()
  while list.best(from).0 < horizon {
    (_, place, second) = list.best(from)
    listed.push(list.slot_at(place))
    list.remove(place)
    expect min(list.best(from).0, horizon) == min(second, horizon)
  }

  if horizon > 0 {
    expect sorted.partners_within(slot, horizon - 1)
      .all(other => other == slot or listed.has(other))
  }
}
