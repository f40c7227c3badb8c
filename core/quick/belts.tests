import random { Rng }
import ./random_points { random_point, random_points }

// The key of each step that's open to a slot, with its partner, best first.
fn steps_of(belts: Belts, slot: Slot, others: [Slot]) -> List<(Key, Slot)> {
  from = belts.point_at(slot)
  var steps: List<(Key, Slot)> = [(key_of(belts.reach.radius_squared * from.weight), slot)]
  for other in others {
    to = belts.point_at(other)
    separation = squared_separation(from.position, to.position)
    if other != slot and separation <= belts.reach.squared {
      steps.push((key_of(separation * min(from.weight, to.weight)), other))
    }
  }

  steps.sorted()
}

fn expect_right_plan(plan: Plan, steps: [(Key, Slot)]) {
  expect plan.key <= steps[0].0
  expect plan.partner == unknown or steps.has((plan.key, plan.partner))
  expect steps.all(
    ((key, partner)) => partner == plan.partner or plan.others & -distance.places <= key
  )
}

fn random_belts(edit rng: Rng, spread: Int) -> (Belts, List<Slot>) {
  count = rng.between(1, 160)
  points = random_points(edit rng, count, spread)
  (belts, names) = Belts.of(points, count, 0.01 + 2.9 * rng.float())
  slots = List.filled_by(count, slot => u32(slot))
  expect names.sorted() == slots
  for slot, name in names {
    expect belts.point_at(u32(slot)) == points[name / lanes].point(name % lanes)
  }

  (belts, slots)
}

test "the first plans cover each pair from its lighter side" (seed: u32) {
  var rng = random.new(seed)
  (belts, slots) = random_belts(edit rng, 1 << rng.between(20, 29))
  at = rng.below(belts.belts.size)
  plans = belts.first_plans(at)
  for lane, slot in slots[at * lanes..].first_items(lanes) {
    heavier = slots.filter(other => belts.point_at(other).weight >= belts.point_at(slot).weight)
    plan = Plan {
      key: plans.keys[lane] & -lanes,
      partner: plans.partners[lane],
      others: plans.others[lane],
    }

    expect_right_plan(plan, steps_of(belts, slot, heavier))
  }
}

test "a search agrees with one of every point, as points move and leave" (seed: u32) {
  var rng = random.new(seed)
  spread = 1 << rng.between(20, 29)
  var (belts, slots) = random_belts(edit rng, spread)
  for _ in 0..min(slots.size, 20) {
    slot = slots.swap_remove(rng.below(slots.size))
    steps = steps_of(belts, slot, slots)
    limit = steps[rng.below(steps.size)].0
    expect belts.partners_within(slot, limit + distance.places - 1).sorted()
      == steps.filter(step => step.0 <= limit).map(step => step.1).sorted()

    from = belts.point_at(slot)
    belts.vacate(slot)
    plan = belts.plan(slot, from)
    expect plan.partner != unknown
    expect_right_plan(plan, steps)
    if rng.chance(0.5) {
      belts.store(slot, random_point(edit rng, spread))
      slots.push(slot)
    }
  }
}
