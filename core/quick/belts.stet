// Finds a cluster's best partner with vector code, sixteen pairs at a time.
//
// The clusters are sorted by rapidity, so each row of them is a belt around the beam. A search
// reads the belts nearby, and then any others that could hold something better.

part proofs/belts

import masks
import ./bins { Bins, rapidity_at, sorted_into_bins, starts_rise }
import ./distance {
  Leaders, Place, places, Plan, Point, Points, Reach, distance_of, key_of, lesser, squared,
  squared_separation, unknown,
}
import ./position { grain }
import ./rows { Key, Slot, each_lane, lanes, least_of, no_key, slot_at }

// How many belts on each side of a cluster's own count as nearby.
const nearby = 2

// An event is flat if the middle half of its particles span less rapidity than this. That's a
// twentieth of the usual radius, so almost every belt is in reach of any cluster, and the careful
// search is quicker since it sorts by azimuth too. The number only affects speed.
const flat_extent = 0.02

pub type Belts {
  belts: List<Points>,
  bins: Bins,

  // Bounds on what each belt holds, with a row of empty ones at the end.
  lowest: List<i32>,
  highest: List<i32>,
  lightest: List<F32>,

  // The furthest that a cluster has moved along the beam from where its belt started.
  drift: i32,
  homes: List<(i32, i32)>,

  pub readonly reach: Reach,

  // The squared radius of a circle that started with one particle in it, on average.
  pub readonly spacing_squared: F32,
}
  claim every pub method except [store] {
    if (old self).is_in_order() { @is_in_order() }
  }

// Returns the belts, and which point is in each slot. The radius must be less than π.
pub simd fn Belts.of(points: [Points], size: Size, radius: F64) -> (Belts, List<u32>) {
  spec are_in_range = every row in points { row.rapidities.all(is_in_range) }

  require size > 0, points.size == size.ceil_div(lanes)
  claim if are_in_range { result.0.is_in_order() }

  count = points.size
  var low = i32.max_value(), high = i32.min_value()
  for at, row in points {
    invariant every done in points[..at] {
      every k in 0..lanes { low <= done.rapidities[k] <= high }
    }

    invariant if at == 0 { low == i32.max_value() and high == i32.min_value() }
    invariant if at > 0 and are_in_range { is_in_range(low) and is_in_range(high) }

    (least, most) = extent_of(row)
    (low, high) = (min(low, least), max(high, most))
  }

  var (bins, belts, names) = sorted_into_bins(points, size, low, high)
  for lane in size - (count - 1) * lanes..lanes {
    invariant every slot in 0..(count - 1) * lanes + lane {
      bins.has(min(slot, size - 1), rapidity_at(belts, slot))
        or rapidity_at(belts, slot) == high and slot >= size
    }

    invariant every slot in 0..(count - 1) * lanes + lane {
      low <= rapidity_at(belts, slot) <= high
    }

    belts[count - 1].rapidities[lane] = high
  }

  var lowest = List.filled(count + lanes, high), highest = List.filled(count + lanes, high)
  var lightest = List.filled(count + lanes, F32.nan()), homes = List.filled(count, (low, low))
  for at, belt in belts {
    invariant every done in 0..at {
      homes[done] == (lowest[done], highest[done])
        and low <= lowest[done]
        and highest[done] <= high
        and is_between(belts[done], lowest[done], highest[done])
        and reaches(bins, done, lowest[done])
        and reaches(bins, done, highest[done])
    }

    prove every k in 0..lanes { belt.rapidities[k] == rapidity_at(belts, at * lanes + k) }
    prove every k in 0..lanes {
      low <= belt.rapidities[k] <= high and reaches(bins, at, belt.rapidities[k])
    }

    (least, most) = extent_of(belt)
    (lowest[at], highest[at], lightest[at]) = (least, most, lightest_of(belt))
    homes[at] = (least, most)
  }

  made = Belts {
    belts,
    bins,
    lowest,
    highest,
    lightest,
    spacing_squared: F32(Int(high) - low + 1) * F32(2.0 / grain) / F32(size),
    drift: 0,
    homes,
    reach: Reach(radius),
  }

  (made, names)
}

// The least and the greatest rapidity in a row.
inline fn extent_of(row: Points) -> (i32, i32) {
  claim is_between(row, result.0, result.1)
  claim (any k in 0..lanes { row.rapidities[k] == result.0 })
    and any k in 0..lanes { row.rapidities[k] == result.1 }

  var least = i32.max_value(), most = i32.min_value()
  for k in 0..lanes { least = min(least, row.rapidities[k]) }
  for k in 0..lanes { most = max(most, row.rapidities[k]) }
  (least, most)
}

// This is a NaN if the belt is empty.
inline fn lightest_of(belt: Points) -> F32 {
  var least = u32.max_value()
  for k in 0..lanes { least = min(least, belt.weights[k].bits()) }
  F32.from_bits(least)
}

// Whether most of the particles have almost the same rapidity, as in a toy model with two
// dimensions. Sorting by it then does little for a search.
pub fn Belts.are_flat(self) -> Bool {
  quarter = @belts.size / 4
  quarter > 0 and F64(@highest[@belts.size - 1 - quarter] - @lowest[quarter]) * grain < flat_extent
}

pub inline fn Belts.belt(self, at: Size) -> Points { @belts[at] }

pub inline fn Belts.point_at(self, slot: Slot) -> Point { @belts[slot / lanes].point(slot % lanes) }

pub inline fn Belts.vacate(edit self, slot: Slot) {
  @belts[slot / lanes].weights[slot % lanes] = F32.nan()
}

pub inline fn Belts.store(edit self, slot: Slot, point: Point) {
  claim if (old self).is_in_order() and is_in_range(point.position.rapidity) { @is_in_order() }

  at = slot / lanes
  rapidity = point.position.rapidity
  @belts[at].store(slot % lanes, point)
  @lowest[at] = min(@lowest[at], rapidity)
  @highest[at] = max(@highest[at], rapidity)
  @lightest[at] = lesser(@lightest[at], point.weight)
  @drift = max(@drift, max(@homes[at].0 -% rapidity, rapidity -% @homes[at].1))
}

inline fn Belts.window_around(self, at: Int) -> (Int, Int) {
  first = max(min(at - nearby, @belts.size - 2 * nearby - 1), 0)
  (first, min(first + 2 * nearby + 1, @belts.size))
}

// The belts that can hold a cluster within reach of this rapidity.
inline fn Belts.range_around(self, rapidity: i32, reach: i32) -> (Int, Int) {
  claim every at, belt in @belts {
    if @is_in_order() and belt.rapidities.any(other => (Int(other) - rapidity).abs() <= reach) {
      result.0 <= at < result.1
    }
  } by {
    // The range starts before the belt's home ends,
    starts_rise(@bins, Int(rapidity) - reach - @drift, @homes[at].1)

    // and it ends after that starts.
    starts_rise(@bins, @homes[at].0, Int(rapidity) + reach + @drift)
  }

  (first, end) = @bins.slots_between(Int(rapidity) - reach - @drift, Int(rapidity) + reach + @drift)
  (first / lanes, (Int(end) + lanes - 1) / lanes)
}

pub data RowOfPlans { keys: [Key; lanes], partners: [Slot; lanes], others: [Key; lanes] }

// Plans for a whole belt, before anything has moved. Each pair is left to its lighter particle.
pub inline fn Belts.first_plans(self, at: Size) -> RowOfPlans {
  own = copy @belts[at]
  var slots = [u32(0); lanes]
  for k in 0..lanes { slots[k] = u32.wrap(at * lanes) +% u32(k) }

  var leaders = Nearest { least: [@reach.radius_squared; lanes], owners: slots }
  (first, end) = @window_around(at)
  for other in first..end {
    belt = @belts[other]
    if other == at {
      for lane in 0..lanes {
        to = belt.point(lane)
        slot = u32.wrap(other * lanes + lane)
        var distances = separations_from_heavier(own, to)
        for k in 0..lanes {
          distances[k] = if slots[k] == slot { F32.infinity() } else { distances[k] }
        }

        leaders.add(slot, distances)
      }
    } else {
      for lane in 0..lanes {
        leaders.add(u32.wrap(other * lanes + lane), separations_from_heavier(own, belt.point(lane)))
      }
    }
  }

  // The particles are only sorted by bin, so those outside the window can be a bin's width inside
  // it.
  width = @bins.width()
  (floor, roof) = (@lowest[first] +% width, @highest[end - 1] -% width)
  open_below = if first == 0 { i32.max_value() } else { 0 }
  open_above = if end == @belts.size { i32.max_value() } else { 0 }
  var plans = RowOfPlans { keys: [0; lanes], partners: leaders.owners, others: [0; lanes] }
  for k in 0..lanes {
    gap = F32(
      min(max(own.rapidities[k] -% floor, open_below), max(roof -% own.rapidities[k], open_above))
    )
    outside = squared(gap)
    weight = own.weights[k]
    key = key_of(lesser(leaders.least[k], outside) * weight) | i32(k)
    plans.keys[k] = if weight > 0.0 { key } else { no_key }
    plans.partners[k] = if leaders.least[k] < outside { leaders.owners[k] } else { unknown }
    plans.others[k] = key_of(lesser(leaders.second[k], outside) * weight)
  }

  plans
}

inline fn separations_from_heavier(belt: Points, to: Point) -> [F32; lanes] {
  var separations = [F32(0); lanes]
  for k in 0..lanes {
    from = belt.point(k)
    separation = squared_separation(from.position, to.position)
    separations[k] = if from.weight <= to.weight { separation } else { F32.infinity() }
  }

  separations
}

pub inline fn Belts.finish(self, slot: Slot, point: Point) -> Plan {
  Plan { key: key_of(@reach.radius_squared * point.weight), partner: slot, others: no_key }
}

// Plans for a cluster whose slot has been vacated.
pub inline fn Belts.plan(edit self, slot: Slot, from: Point) -> Plan {
  var leaders = Leaders()
  (near_first, near_end) = @window_around(slot / lanes)
  for at, belt in @belts[near_first..near_end] {
    leaders.add(at, belt.distances(from, @reach.squared))
  }

  (key, place, others) = leaders.best()
  var plan =
    Plan { key, partner: u32.wrap(near_first * lanes + place), others }.or_else(@finish(slot, from))

  // Looking about 1% further keeps the belts that are skipped out of a close call.
  limit = distance.ceiling(plan.key, 2.0 * from.weight) +% (1 << 16)
  plan.others = min(plan.others, limit)
  (first, end) = @range_around(from.position.rapidity, @reach.grains)
  var nearest = Nearest { least: [F32.infinity(); lanes], owners: [0; lanes] }, has_looked = false
  for start in first..end by lanes {
    bounds = @distances_at_least(start, from, near_first, near_end)
    each_lane(masks.bitmask_x16(k => bounds[k] <= distance_of(limit)), offset => {
      at = start + offset
      nearest.add(u32.wrap(at), @belts[at].distances(from, @reach.squared))
      @lightest[at] = lightest_of(@belts[at])
      has_looked = true
    })
  }

  if has_looked { nearest.plan().or_else(plan) } else { plan }
}

// A lower bound for each of a row of belts, leaving out those that have been searched.
inline fn Belts.distances_at_least(
  self,
  start: Int,
  from: Point,
  first_done: Int,
  end_done: Int,
) -> [F32; lanes] {
  separations = @separations_at_least(start, from.position.rapidity)
  lightest = @lightest[start..start + lanes]
  (offset, done) = (u32.wrap(start - first_done), u32.wrap(end_done - first_done))
  var bounds = [F32(0); lanes]
  for k in 0..lanes {
    separation = separations[k]
    bound = separation * lesser(from.weight, lightest[k])
    is_open = (separation <= @reach.squared) & (offset +% u32(k) >= done)
    bounds[k] = if is_open { bound } else { F32.infinity() }
  }

  bounds
}

// Every partner of the cluster in this slot whose key is within the limit.
pub simd fn Belts.partners_within(self, slot: Slot, limit: Key) -> List<Slot> {
  from = @point_at(slot)
  most = distance_of(limit)
  var partners = List<Slot>()
  if @reach.radius_squared * from.weight <= most { partners.push(slot) }
  (first, end) = @range_around(from.position.rapidity, @reach.grains)
  for start in first..end by lanes {
    bounds = @distances_at_least(start, from, 0, 0)
    each_lane(masks.bitmask_x16(k => bounds[k] <= most), offset => {
      distances = @belts[start + offset].distances(from, @reach.squared)
      each_lane(masks.bitmask_x16(k => distances[k] <= most), lane => {
        partner = u32((start + offset) * lanes + lane)
        if partner != slot { partners.push(partner) }
      })
    })
  }

  partners
}

// Counts the clusters that are within `span` of a point, or lighter than it and within `range`. If
// there are at most `places` of them, it numbers them and calls `visit` with each. `found` is
// scratch space.
pub inline fn Belts.each_around(
  self,
  from: Point,
  span: F32,
  range: i32,
  edit found: [u64; places + 1],
  visit: fn(Place, Slot, Point),
) -> Int {
  area = Area {
    weight: from.weight,
    span_squared: span * span,
    range_squared: F32(range) * F32(range),
  }

  // Each entry that's found has a belt's number, above a mask of its lanes.
  var at: Size = 0, count = 0
  (first, end) = @range_around(from.position.rapidity, range)
  for start in first..end by lanes {
    separations = @separations_at_least(start, from.position.rapidity)
    lightest = @lightest[start..start + lanes]
    each_lane(masks.bitmask_x16(k => area.has(separations[k], lightest[k])), offset => {
      belt = @belts[start + offset]
      mask = masks.bitmask_x16(k => {
        to = belt.point(k)
        area.has(squared_separation(to.position, from.position), to.weight)
      })

      found[min(at, places)] = (u64.wrap(start + offset) <<% lanes) | mask
      at += Int(mask != 0)
      count += mask.count_ones()
    })
  }

  if count > places { return count }

  // This is one loop over all the masks, since the end of each would be an unpredictable branch.
  at = 0
  var entry = found[0]
  for place in 0..count {
    slot = (u32.wrap(entry >> lanes) *% lanes) | u32(entry.trailing_zeros() % lanes)
    visit(place, slot, @point_at(slot))
    entry = masks.clear_first_set_bit(entry)
    is_done = u16.wrap(entry) == 0
    entry ^= (entry ^ found[at + 1]) & u64.wrap(-Int(is_done))
    at += Int(is_done)
  }

  count
}

type Area { weight: F32, span_squared: F32, range_squared: F32 }

inline fn Area.has(self, separation: F32, weight: F32) -> Bool {
  (separation <= if weight < @weight { @range_squared } else { @span_squared }) & (weight > 0.0)
}

// A lower bound on the squared separation from each of a row of belts.
inline fn Belts.separations_at_least(self, start: Int, rapidity: i32) -> [F32; lanes] {
  claim every k in 0..lanes {
    every lane in 0..lanes {
      if @is_in_order() and is_in_range(rapidity) and 0 <= start + k < @belts.size {
        result[k] <= squared(F32(apart(@belts[start + k].rapidities[lane], rapidity)))
      }
    }
  } by {
    gap_is_a_bound(
      @lowest[start + k],
      @highest[start + k],
      @belts[start + k].rapidities[lane],
      rapidity,
    )
  }

  lowest = @lowest[start..start + lanes]
  highest = @highest[start..start + lanes]
  var separations = [F32(0); lanes]
  for k in 0..lanes {
    separations[k] = squared(F32(gap_to(lowest[k], highest[k], rapidity)))
  }

  separations
}

inline fn gap_to(low: i32, high: i32, rapidity: i32) -> i32 {
  max(max(low -% rapidity, rapidity -% high), 0)
}

// The two least distances that each lane has seen, and whose the least was.
type Nearest {
  least: [F32; lanes],
  second: [F32; lanes] = [F32.infinity(); lanes],
  owners: [u32; lanes],
}

inline fn Nearest.add(edit self, owner: u32, distances: [F32; lanes]) {
  for k in 0..lanes {
    @owners[k] = if distances[k] < @least[k] { owner } else { @owners[k] }
    @second[k] = lesser(greater(@least[k], distances[k]), @second[k])
    @least[k] = lesser(distances[k], @least[k])
  }
}

// The owners must be belts.
inline fn Nearest.plan(self) -> Plan {
  var keys = [no_key; lanes], others = [no_key; lanes]
  for k in 0..lanes { keys[k] = key_of(@least[k]) | i32(k) }
  best = least_of(keys)
  for k in 0..lanes {
    others[k] = if keys[k] == best { key_of(@second[k]) } else { key_of(@least[k]) }
  }

  owners = copy @owners
  Plan {
    key: best & -lanes,
    partner: slot_at(owners[best & (lanes - 1)], best),
    others: least_of(others),
  }
}

inline fn greater(a: F32, b: F32) -> F32 {
  if a > b { a } else { b }
}
