import math { tau }
import random
import ./position { azimuth_shift, grain }
import ./random_points { random_points }

test "a shortlist has every partner that's below its horizon" (seed: u32) {
  var rng = random.new(seed), list = Shortlist()
  count = rng.between(1, 200)
  points = random_points(edit rng, count, 1 << 26)
  var (sorted, _) = Belts.of(points, count, 0.1 + 2.0 * rng.float())
  slot = u32(rng.below(count))
  var from = sorted.point_at(slot)
  sorted.vacate(slot)
  if list.fill(sorted, from, F32(2.0 * rng.float() / grain)) > places { return }

  from.position.rapidity += i32(rng.below(1 << rng.below(26)))
  from.weight *= F32(1.0 - 0.9 * rng.float())
  sorted.store(slot, from)
  horizon = list.horizon(from)
  var listed = List<Slot>()
  while list.best(from).0 < horizon {
    (_, place, second) = list.best(from)
    listed.push(list.slot_at(place))
    list.remove(place)
    expect min(list.best(from).0, horizon) == min(second, horizon)
  }

  if horizon > 0 {
    expect sorted.partners_within(slot, horizon - 1)
      .all(other => other == slot or listed.has(other))
  }
}

// A point that's this many grains from ±π on the equator.
fn point_toward(heading: F64, grains: F64, weight: F32) -> Point {
  along = (grains * heading.cos()).round().to_int() else panic("it's finite")
  around = (grains * heading.sin()).round().to_int() else panic("it's finite")
  azimuth = i32.wrap(Int(i32.min_value()) + around * (1 << azimuth_shift))
  Point { position: Position { rapidity: i32(along), azimuth }, weight }
}

test "a cluster that drifts straight at a partner that was just left out can't pass it over" (
  seed: u32,
) {
  var rng = random.new(seed), list = Shortlist()
  (radius, heading) = (1e-3.pow(rng.float()), tau * rng.float())
  span = radius / grain * rng.float()

  // A lighter partner has to be beyond the reach and the leeway to be left out.
  (edge, weight) = each((span, F32(1)), ((1.0 + 0.4 * rng.float()) * radius / grain, F32(1e-6)))
  var row = Points {}
  row.store(0, point_toward(heading, 0.0, 1.0))
  row.store(1, point_toward(heading, edge.hypot(1505.0) + 20.0 * rng.float(), weight))
  var (sorted, names) = Belts.of([row], 2, radius)
  slot = names[0]
  sorted.vacate(slot)
  if list.fill(sorted, row.point(0), F32(span)) > 0 { return }

  for eighths in 0..8 {
    from = point_toward(heading, span * F64(eighths) / 8.0, 1.0)
    sorted.store(slot, from)
    horizon = list.horizon(from)
    expect horizon == 0 or sorted.partners_within(slot, horizon - 1).all(other => other == slot)
  }
}
