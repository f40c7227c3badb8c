// Finds a cluster's best partner with vector code, sixteen pairs at a time. It reads the belts
// nearby, and then any others that could hold something better.

part of belts

// How many belts on each side of a cluster's own count as nearby.
const nearby = 2

inline fn Belts.window_around(self, at: Int) -> (Int, Int) {
  first = max(min(at - nearby, @belts.size - 2 * nearby - 1), 0)
  (first, min(first + 2 * nearby + 1, @belts.size))
}

pub data RowOfPlans { keys: [Key; lanes], partners: [Slot; lanes], others: [Key; lanes] }

// Plans for a whole belt, before anything has moved. Each pair is left to its lighter particle.
pub inline fn Belts.first_plans(self, at: Size) -> RowOfPlans {
  own = copy @belts[at]
  var slots = [u32(0); lanes]
  for k in 0..lanes { slots[k] = u32.wrap(at * lanes) +% u32(k) }

  var leaders = Nearest { least: [@reach.radius_squared; lanes], owners: slots }
  (first, end) = @window_around(at)
  for other in first..end {
    belt = @belts[other]
    if other == at {
      for lane in 0..lanes {
        to = belt.point(lane)
        slot = u32.wrap(other * lanes + lane)
        var distances = separations_from_heavier(own, to)
        for k in 0..lanes {
          distances[k] = if slots[k] == slot { F32.infinity() } else { distances[k] }
        }

        leaders.add(slot, distances)
      }
    } else {
      for lane in 0..lanes {
        leaders.add(u32.wrap(other * lanes + lane), separations_from_heavier(own, belt.point(lane)))
      }
    }
  }

  // The particles are only sorted by bin, so those outside the window can be a bin's width inside
  // it.
  width = @bins.width()
  (floor, roof) = (@lowest[first] +% width, @highest[end - 1] -% width)
  open_below = if first == 0 { i32.max_value() } else { 0 }
  open_above = if end == @belts.size { i32.max_value() } else { 0 }
  var plans = RowOfPlans { keys: [0; lanes], partners: leaders.owners, others: [0; lanes] }
  for k in 0..lanes {
    gap = F32(
      min(max(own.rapidities[k] -% floor, open_below), max(roof -% own.rapidities[k], open_above))
    )
    outside = squared(gap)
    weight = own.weights[k]
    key = key_of(lesser(leaders.least[k], outside) * weight) | i32(k)
    plans.keys[k] = if weight > 0.0 { key } else { no_key }
    plans.partners[k] = if leaders.least[k] < outside { leaders.owners[k] } else { unknown }
    plans.others[k] = key_of(lesser(leaders.second[k], outside) * weight)
  }

  plans
}

inline fn separations_from_heavier(belt: Points, to: Point) -> [F32; lanes] {
  var separations = [F32(0); lanes]
  for k in 0..lanes {
    from = belt.point(k)
    separation = squared_separation(from.position, to.position)
    separations[k] = if from.weight <= to.weight { separation } else { F32.infinity() }
  }

  separations
}

pub inline fn Belts.finish(self, slot: Slot, point: Point) -> Plan {
  Plan { key: key_of(@reach.radius_squared * point.weight), partner: slot, others: no_key }
}

// Plans for a cluster whose slot has been vacated.
pub inline fn Belts.plan(edit self, slot: Slot, from: Point) -> Plan {
  var leaders = Leaders()
  (near_first, near_end) = @window_around(slot / lanes)
  for at, belt in @belts[near_first..near_end] {
    leaders.add(at, belt.distances(from, @reach.squared))
  }

  (key, place, others) = leaders.best()
  var plan =
    Plan { key, partner: u32.wrap(near_first * lanes + place), others }.or_else(@finish(slot, from))

  // Looking about 1% further keeps the belts that are skipped out of a close call.
  limit = distance.ceiling(plan.key, 2.0 * from.weight) +% (1 << 16)
  plan.others = min(plan.others, limit)
  (first, end) = @range_around(from.position.rapidity, @reach.grains)
  var nearest = Nearest { least: [F32.infinity(); lanes], owners: [0; lanes] }, has_looked = false
  for start in first..end by lanes {
    bounds = @distances_at_least(start, from, near_first, near_end)
    each_lane(masks.bitmask_x16(k => bounds[k] <= distance_of(limit)), offset => {
      at = start + offset
      nearest.add(u32.wrap(at), @belts[at].distances(from, @reach.squared))
      @lightest[at] = lightest_of(@belts[at])
      has_looked = true
    })
  }

  if has_looked { nearest.plan().or_else(plan) } else { plan }
}

// A lower bound for each of a row of belts, leaving out those that have been searched.
inline fn Belts.distances_at_least(
  self,
  start: Int,
  from: Point,
  first_done: Int,
  end_done: Int,
) -> [F32; lanes] {
  separations = @separations_at_least(start, from.position.rapidity)
  lightest = @lightest[start..start + lanes]
  (offset, done) = (u32.wrap(start - first_done), u32.wrap(end_done - first_done))
  var bounds = [F32(0); lanes]
  for k in 0..lanes {
    separation = separations[k]
    bound = separation * lesser(from.weight, lightest[k])
    is_open = (separation <= @reach.squared) & (offset +% u32(k) >= done)
    bounds[k] = if is_open { bound } else { F32.infinity() }
  }

  bounds
}

// Every partner of the cluster in this slot whose key is within the limit.
pub simd fn Belts.partners_within(self, slot: Slot, limit: Key) -> List<Slot> {
  from = @point_at(slot)
  most = distance_of(limit)
  var partners = List<Slot>()
  if @reach.radius_squared * from.weight <= most { partners.push(slot) }
  (first, end) = @range_around(from.position.rapidity, @reach.grains)
  for start in first..end by lanes {
    bounds = @distances_at_least(start, from, 0, 0)
    each_lane(masks.bitmask_x16(k => bounds[k] <= most), offset => {
      distances = @belts[start + offset].distances(from, @reach.squared)
      each_lane(masks.bitmask_x16(k => distances[k] <= most), lane => {
        partner = u32((start + offset) * lanes + lane)
        if partner != slot { partners.push(partner) }
      })
    })
  }

  partners
}

// The two least distances that each lane has seen, and whose the least was.
type Nearest {
  least: [F32; lanes],
  second: [F32; lanes] = [F32.infinity(); lanes],
  owners: [u32; lanes],
}

inline fn Nearest.add(edit self, owner: u32, distances: [F32; lanes]) {
  for k in 0..lanes {
    @owners[k] = if distances[k] < @least[k] { owner } else { @owners[k] }
    @second[k] = lesser(greater(@least[k], distances[k]), @second[k])
    @least[k] = lesser(distances[k], @least[k])
  }
}

// The owners must be belts.
inline fn Nearest.plan(self) -> Plan {
  var keys = [no_key; lanes], others = [no_key; lanes]
  for k in 0..lanes { keys[k] = key_of(@least[k]) | i32(k) }
  best = least_of(keys)
  for k in 0..lanes {
    others[k] = if keys[k] == best { key_of(@second[k]) } else { key_of(@least[k]) }
  }

  owners = copy @owners
  Plan {
    key: best & -lanes,
    partner: slot_at(owners[best & (lanes - 1)], best),
    others: least_of(others),
  }
}

inline fn greater(a: F32, b: F32) -> F32 {
  if a > b { a } else { b }
}
