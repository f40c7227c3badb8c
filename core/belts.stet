// Finds a cluster's best partner with vector code, sixteen pairs at a time.
//
// The clusters are sorted by rapidity, so each row of them is a belt around the beam. A search
// reads the belts nearby, and then any others that could hold something better.
//
// A distance here is a squared separation in grains, times the lesser of two weights. It's a little
// too low, so that `ceiling` can allow for every rounding at once.

import masks
import ./position { Position, azimuth_shift, grain }
import ./rows { Key, Slot, lanes, least_of, marked, no_key, slot_at }

// A separation s is off by less than 3 grains, and so its square by less than 6s + 9. That's at
// most s² × 4e-6, plus this.
const slack = F32(2.26e6)

// Twice that 4e-6, twice 8 roundings to F32, and the bits that two keys give up for their lanes.
const ceiling_margin = F32(1.0 + 1.4e-5)

// How many belts on each side of a cluster's own count as nearby.
const nearby = 2

pub data Point { position: Position, weight: F32 }

// A cluster's best step, and a key that none of its other steps is below. A cluster that's its own
// partner plans to finish.
pub data Plan { key: Key, partner: Slot, others: Key }

// The partner in a plan whose key is only a lower bound.
pub const unknown = u32.max_value()

// A vacant slot's weight is a NaN, so its distances lose every comparison.
type Belt {
  rapidities: [i32; lanes] = [0; lanes],
  azimuths: [i32; lanes] = [0; lanes],
  weights: [F32; lanes] = [F32.nan(); lanes],
}

inline fn Belt.point(self, lane: Int) -> Point {
  require 0 <= lane < lanes

  position = Position { rapidity: @rapidities[lane], azimuth: @azimuths[lane] }
  Point { position, weight: @weights[lane] }
}

inline fn Belt.store(edit self, lane: Int, point: Point) {
  require 0 <= lane < lanes

  @rapidities[lane] = point.position.rapidity
  @azimuths[lane] = point.position.azimuth
  @weights[lane] = point.weight
}

// Equal ranges of rapidity, and the slot where each one's particles started.
type Bins { lowest: i32, shift: Shift, starts: List<Slot> }

type Shift = Int where 0 <= it < 32

inline fn Bins.bin_of(self, rapidity: Int) -> Int {
  min(max(rapidity - @lowest, 0) >> @shift, @starts.size - 2)
}

pub type Belts {
  belts: List<Belt>,
  bins: Bins,

  // Bounds on what each belt holds, with a row of empty ones at the end.
  lowest: List<i32>,
  highest: List<i32>,
  lightest: List<F32>,

  // The furthest that a cluster has moved along the beam from where its belt started.
  drift: i32,
  homes: List<(i32, i32)>,

  radius_squared: F32,
  reach_squared: F32,
  reach: i32,
}

// Returns the belts, and which point is in each slot. The radius must be less than π.
pub simd fn Belts.of(points: [Point], radius: F64) -> (Belts, List<u32>) {
  count = points.size.ceil_div(lanes)
  var low = i32.max_value(), high = i32.min_value()
  for point in points {
    (low, high) = (min(low, point.position.rapidity), max(high, point.position.rapidity))
  }

  shift: Shift = ((Int(high) - low) / points.size).bit_width()
  var starts = List.filled(((Int(high) - low) >> shift) + 2, u32(0))
  for point in points { starts[(Int(point.position.rapidity) - low) >> shift] += 1 }
  var total = u32(0)
  for edit start in starts {
    total += start
    start = total
  }

  var belts = List.filled(count, Belt {}), names = List.filled(points.size, u32(0))
  for at, point in points {
    edit slot = starts[(Int(point.position.rapidity) - low) >> shift]
    slot -= 1
    belts[slot / lanes].store(slot % lanes, point)
    names[slot] = u32(at)
  }

  for lane in points.size - (count - 1) * lanes..lanes { belts[count - 1].rapidities[lane] = high }

  var lowest = List.filled(count + lanes, high), highest = List.filled(count + lanes, high)
  var lightest = List.filled(count + lanes, F32.nan()), homes = List.filled(count, (low, low))
  for at, belt in belts {
    var least = high, most = low
    for k in 0..lanes { least = min(least, belt.rapidities[k]) }
    for k in 0..lanes { most = max(most, belt.rapidities[k]) }
    (lowest[at], highest[at], lightest[at]) = (least, most, belt.lightest())
    homes[at] = (least, most)
  }

  reach = radius / grain + 4.0
  made = Belts {
    belts,
    bins: Bins { lowest: low, shift, starts },
    lowest,
    highest,
    lightest,
    drift: 0,
    homes,
    radius_squared: F32((radius / grain).powi(2)) - slack,
    reach_squared: F32(reach * reach) * ceiling_margin,
    reach: i32(reach.to_int() else panic("a radius is finite")),
  }

  (made, names)
}

// This is a NaN if the belt is empty.
inline fn Belt.lightest(self) -> F32 {
  var least = u32.max_value()
  for k in 0..lanes { least = min(least, @weights[k].bits()) }
  F32.from_bits(least)
}

pub inline fn Belts.point_at(self, slot: Slot) -> Point { @belts[slot / lanes].point(slot % lanes) }

pub inline fn Belts.vacate(edit self, slot: Slot) {
  @belts[slot / lanes].weights[slot % lanes] = F32.nan()
}

pub inline fn Belts.store(edit self, slot: Slot, point: Point) {
  at = slot / lanes
  rapidity = point.position.rapidity
  @belts[at].store(slot % lanes, point)
  @lowest[at] = min(@lowest[at], rapidity)
  @highest[at] = max(@highest[at], rapidity)
  @lightest[at] = lesser(@lightest[at], point.weight)
  @drift = max(@drift, max(@homes[at].0 -% rapidity, rapidity -% @homes[at].1))
}

// A step certainly comes before all those whose keys are above this.
pub inline fn ceiling(key: Key, weight: F32) -> Key {
  i32.wrap((weight.mul_add(2.0 * slack, F32.from_bits(u32.wrap(key))) * ceiling_margin).bits())
}

inline fn squared_separation(a: Position, b: Position) -> F32 {
  along = F32(a.rapidity -% b.rapidity)
  around = F32((a.azimuth -% b.azimuth) >> azimuth_shift)
  around.mul_add(around, along.mul_add(along, -slack))
}

inline fn key_of(distance: F32) -> Key { max(i32.wrap(distance.bits()), 0) & -lanes }

inline fn Belts.window_around(self, at: Int) -> (Int, Int) {
  first = max(min(at - nearby, @belts.size - 2 * nearby - 1), 0)
  (first, min(first + 2 * nearby + 1, @belts.size))
}

// The belts that can hold a cluster within reach of this rapidity.
inline fn Belts.range_around(self, rapidity: i32) -> (Int, Int) {
  first = @bins.starts[@bins.bin_of(Int(rapidity) - @reach - @drift)]
  end = @bins.starts[@bins.bin_of(Int(rapidity) + @reach + @drift) + 1]
  (first / lanes, (Int(end) + lanes - 1) / lanes)
}

pub data RowOfPlans { keys: [Key; lanes], partners: [Slot; lanes], others: [Key; lanes] }

// Plans for a whole belt, before anything has moved. Each pair is left to its lighter particle.
pub inline fn Belts.first_plans(self, at: Size) -> RowOfPlans {
  own = copy @belts[at]
  var slots = [u32(0); lanes]
  for k in 0..lanes { slots[k] = u32.wrap(at * lanes) +% u32(k) }

  var leaders = Leaders { least: [@radius_squared; lanes], owners: slots }
  (first, end) = @window_around(at)
  for other in first..end {
    belt = @belts[other]
    if other == at {
      for lane in 0..lanes {
        to = belt.point(lane)
        slot = u32.wrap(other * lanes + lane)
        var distances = own.separations_from_heavier(to)
        for k in 0..lanes {
          distances[k] = if slots[k] == slot { F32.infinity() } else { distances[k] }
        }

        leaders.add(slot, distances)
      }
    } else {
      for lane in 0..lanes {
        leaders.add(u32.wrap(other * lanes + lane), own.separations_from_heavier(belt.point(lane)))
      }
    }
  }

  // The particles are only sorted by bin, so those outside the window can be a bin's width inside
  // it.
  width = i32.wrap(1 << @bins.shift)
  (floor, roof) = (@lowest[first] +% width, @highest[end - 1] -% width)
  open_below = if first == 0 { i32.max_value() } else { 0 }
  open_above = if end == @belts.size { i32.max_value() } else { 0 }
  var plans = RowOfPlans { keys: [0; lanes], partners: leaders.owners, others: [0; lanes] }
  for k in 0..lanes {
    gap = F32(
      min(max(own.rapidities[k] -% floor, open_below), max(roof -% own.rapidities[k], open_above))
    )
    outside = gap.mul_add(gap, -slack)
    weight = own.weights[k]
    key = key_of(lesser(leaders.least[k], outside) * weight) | i32(k)
    plans.keys[k] = if weight > 0.0 { key } else { no_key }
    plans.partners[k] = if leaders.least[k] < outside { leaders.owners[k] } else { unknown }
    plans.others[k] = key_of(lesser(leaders.second[k], outside) * weight)
  }

  plans
}

inline fn Belt.separations_from_heavier(self, to: Point) -> [F32; lanes] {
  var separations = [F32(0); lanes]
  for k in 0..lanes {
    from = @point(k)
    separation = squared_separation(from.position, to.position)
    separations[k] = if from.weight <= to.weight { separation } else { F32.infinity() }
  }

  separations
}

// Plans for a cluster whose slot has been vacated.
pub inline fn Belts.plan(edit self, slot: Slot, from: Point) -> Plan {
  var leaders = Leaders { least: [F32.infinity(); lanes], owners: [slot / lanes; lanes] }
  for k in 0..lanes {
    leaders.least[k] = if u32(k) == slot % lanes {
      @radius_squared * from.weight
    } else {
      F32.infinity()
    }
  }

  (near_first, near_end) = @window_around(slot / lanes)
  for at, belt in @belts[near_first..near_end] {
    leaders.add(u32.wrap(near_first + at), belt.distances(from, @reach_squared))
  }

  var keys = leaders.keys()
  var best = least_of(keys)
  limit = F32.from_bits(u32.wrap(best)) * 1.5
  var skipped = [F32.infinity(); lanes]
  (first, end) = @range_around(from.position.rapidity)
  for start in first..end by lanes {
    bounds = @distances_at_least(start, from, near_first, near_end)
    for k in 0..lanes {
      skipped[k] = if bounds[k] > limit { lesser(bounds[k], skipped[k]) } else { skipped[k] }
    }

    var found = u64(masks.bitmask_x16(k => bounds[k] <= limit))
    if found != 0 {
      while found != 0 {
        at = start + masks.first_set_bit(found)
        found = masks.clear_first_set_bit(found)
        leaders.add(u32.wrap(at), @belts[at].distances(from, @reach_squared))
        @lightest[at] = @belts[at].lightest()
      }

      keys = leaders.keys()
      best = least_of(keys)
    }
  }

  var others = [no_key; lanes]
  for k in 0..lanes {
    other = if keys[k] == best { leaders.second[k] } else { leaders.least[k] }
    others[k] = i32.wrap(lesser(other, skipped[k]).bits())
  }

  owners = copy leaders.owners
  Plan {
    key: best & -lanes,
    partner: slot_at(owners[best & (lanes - 1)], best),
    others: max(least_of(others), 0),
  }
}

// A lower bound for each of a row of belts, leaving out those that have been searched.
inline fn Belts.distances_at_least(
  self,
  start: Int,
  from: Point,
  first_done: Int,
  end_done: Int,
) -> [F32; lanes] {
  lowest = @lowest[start..start + lanes]
  highest = @highest[start..start + lanes]
  lightest = @lightest[start..start + lanes]
  rapidity = from.position.rapidity
  (offset, done) = (u32.wrap(start - first_done), u32.wrap(end_done - first_done))
  var bounds = [F32(0); lanes]
  for k in 0..lanes {
    gap = F32(max(max(lowest[k] -% rapidity, rapidity -% highest[k]), 0))
    separation = gap.mul_add(gap, -slack)
    bound = separation * lesser(from.weight, lightest[k])
    is_open = (separation <= @reach_squared) & (offset +% u32(k) >= done)
    bounds[k] = if is_open { bound } else { F32.infinity() }
  }

  bounds
}

// Every partner of the cluster in this slot whose key is within the limit.
pub simd fn Belts.partners_within(self, slot: Slot, limit: Key) -> List<Slot> {
  from = @point_at(slot)
  most = F32.from_bits(u32.wrap(limit))
  var partners = List<Slot>()
  if @radius_squared * from.weight <= most { partners.push(slot) }
  (first, end) = @range_around(from.position.rapidity)
  for start in first..end by lanes {
    bounds = @distances_at_least(start, from, 0, 0)
    each_lane(masks.bitmask_x16(k => bounds[k] <= most), offset => {
      distances = @belts[start + offset].distances(from, @reach_squared)
      each_lane(masks.bitmask_x16(k => distances[k] <= most), lane => {
        partner = u32((start + offset) * lanes + lane)
        if partner != slot { partners.push(partner) }
      })
    })
  }

  partners
}

inline fn each_lane(mask: u16, visit: fn(Int)) {
  var left = u64(mask)
  while left != 0 {
    visit(masks.first_set_bit(left))
    left = masks.clear_first_set_bit(left)
  }
}

inline fn Belt.distances(self, from: Point, reach_squared: F32) -> [F32; lanes] {
  var distances = [F32(0); lanes]
  for k in 0..lanes {
    to = @point(k)
    separation = squared_separation(to.position, from.position)
    distance = separation * lesser(from.weight, to.weight)
    distances[k] = if separation <= reach_squared { distance } else { F32.infinity() }
  }

  distances
}

// The two least distances that each lane has seen, and whose the least was.
type Leaders {
  least: [F32; lanes],
  second: [F32; lanes] = [F32.infinity(); lanes],
  owners: [u32; lanes],
}

inline fn Leaders.add(edit self, owner: u32, distances: [F32; lanes]) {
  for k in 0..lanes {
    @owners[k] = if distances[k] < @least[k] { owner } else { @owners[k] }
    @second[k] = lesser(greater(@least[k], distances[k]), @second[k])
    @least[k] = lesser(distances[k], @least[k])
  }
}

inline fn Leaders.keys(self) -> [Key; lanes] {
  var keys = [no_key; lanes]
  for k in 0..lanes { keys[k] = key_of(@least[k]) | i32(k) }
  keys
}

// Each of these is one instruction, and returns b if either is a NaN.
pub inline fn lesser(a: F32, b: F32) -> F32 {
  if a < b { a } else { b }
}

inline fn greater(a: F32, b: F32) -> F32 {
  if a > b { a } else { b }
}
