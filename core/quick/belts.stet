// The quick search's clusters, sorted by rapidity so that each row of them is a belt around the
// beam. Bounds on what each belt holds let a search skip most of them.

part planning, proofs/belts

import masks
import ./bins { Bins, rapidity_at, sorted_into_bins, starts_rise }
import ./distance {
  Leaders, Plan, Point, Points, Reach, distance_of, key_of, lesser, squared, squared_separation,
  unknown,
}
import ./position { grain }
import ./rows { Key, Slot, each_lane, lanes, least_of, no_key, slot_at }

// An event is flat if the middle half of its particles span less rapidity than this. That's a
// twentieth of the usual radius, so almost every belt is in reach of any cluster, and the careful
// search is quicker since it sorts by azimuth too. The number only affects speed.
const flat_extent = 0.02

pub type Belts {
  belts: List<Points>,
  bins: Bins,

  // Bounds on what each belt holds, with a row of empty ones at the end.
  lowest: List<i32>,
  highest: List<i32>,
  lightest: List<F32>,

  // The furthest that a cluster has moved along the beam from where its belt started.
  drift: i32,
  homes: List<(i32, i32)>,

  pub readonly reach: Reach,

  // The squared radius of a circle that started with one particle in it, on average.
  pub readonly spacing_squared: F32,
}
  claim every pub method except [store] {
    if (old self).is_in_order() { @is_in_order() }
  }

// Returns the belts, and which point is in each slot. The radius must be less than π.
pub simd fn Belts.of(points: [Points], size: Size, radius: F64) -> (Belts, List<u32>) {
  spec are_in_range = every row in points { row.rapidities.all(is_in_range) }

  require size > 0, points.size == size.ceil_div(lanes)
  claim if are_in_range { result.0.is_in_order() }

  count = points.size
  var low = i32.max_value(), high = i32.min_value()
  for at, row in points {
    invariant every done in points[..at] {
      every k in 0..lanes { low <= done.rapidities[k] <= high }
    }

    invariant if at == 0 { low == i32.max_value() and high == i32.min_value() }
    invariant if at > 0 and are_in_range { is_in_range(low) and is_in_range(high) }

    (least, most) = extent_of(row)
    (low, high) = (min(low, least), max(high, most))
  }

  var (bins, belts, names) = sorted_into_bins(points, size, low, high)
  for lane in size - (count - 1) * lanes..lanes {
    invariant every slot in 0..(count - 1) * lanes + lane {
      bins.has(min(slot, size - 1), rapidity_at(belts, slot))
        or rapidity_at(belts, slot) == high and slot >= size
    }

    invariant every slot in 0..(count - 1) * lanes + lane {
      low <= rapidity_at(belts, slot) <= high
    }

    belts[count - 1].rapidities[lane] = high
  }

  var lowest = List.filled(count + lanes, high), highest = List.filled(count + lanes, high)
  var lightest = List.filled(count + lanes, F32.nan()), homes = List.filled(count, (low, low))
  for at, belt in belts {
    invariant every done in 0..at {
      homes[done] == (lowest[done], highest[done])
        and low <= lowest[done]
        and highest[done] <= high
        and is_between(belts[done], lowest[done], highest[done])
        and reaches(bins, done, lowest[done])
        and reaches(bins, done, highest[done])
    }

    prove every k in 0..lanes { belt.rapidities[k] == rapidity_at(belts, at * lanes + k) }
    prove every k in 0..lanes {
      low <= belt.rapidities[k] <= high and reaches(bins, at, belt.rapidities[k])
    }

    (least, most) = extent_of(belt)
    (lowest[at], highest[at], lightest[at]) = (least, most, lightest_of(belt))
    homes[at] = (least, most)
  }

  made = Belts {
    belts,
    bins,
    lowest,
    highest,
    lightest,
    spacing_squared: F32(Int(high) - low + 1) * F32(2.0 / grain) / F32(size),
    drift: 0,
    homes,
    reach: Reach(radius),
  }

  (made, names)
}

// The least and the greatest rapidity in a row.
inline fn extent_of(row: Points) -> (i32, i32) {
  claim is_between(row, result.0, result.1)
  claim (any k in 0..lanes { row.rapidities[k] == result.0 })
    and any k in 0..lanes { row.rapidities[k] == result.1 }

  var least = i32.max_value(), most = i32.min_value()
  for k in 0..lanes { least = min(least, row.rapidities[k]) }
  for k in 0..lanes { most = max(most, row.rapidities[k]) }
  (least, most)
}

// This is a NaN if the belt is empty.
inline fn lightest_of(belt: Points) -> F32 {
  var least = u32.max_value()
  for k in 0..lanes { least = min(least, belt.weights[k].bits()) }
  F32.from_bits(least)
}

// Whether most of the particles have almost the same rapidity, as in a toy model with two
// dimensions. Sorting by it then does little for a search.
pub fn Belts.are_flat(self) -> Bool {
  quarter = @belts.size / 4
  quarter > 0 and F64(@highest[@belts.size - 1 - quarter] - @lowest[quarter]) * grain < flat_extent
}

pub inline fn Belts.belt(self, at: Size) -> Points { @belts[at] }

pub inline fn Belts.point_at(self, slot: Slot) -> Point { @belts[slot / lanes].point(slot % lanes) }

pub inline fn Belts.vacate(edit self, slot: Slot) {
  @belts[slot / lanes].weights[slot % lanes] = F32.nan()
}

pub inline fn Belts.store(edit self, slot: Slot, point: Point) {
  claim if (old self).is_in_order() and is_in_range(point.position.rapidity) { @is_in_order() }

  at = slot / lanes
  rapidity = point.position.rapidity
  @belts[at].store(slot % lanes, point)
  @lowest[at] = min(@lowest[at], rapidity)
  @highest[at] = max(@highest[at], rapidity)
  @lightest[at] = lesser(@lightest[at], point.weight)
  @drift = max(@drift, max(@homes[at].0 -% rapidity, rapidity -% @homes[at].1))
}

// The belts that can hold a cluster within reach of this rapidity.
inline fn Belts.range_around(self, rapidity: i32, reach: i32) -> (Int, Int) {
  claim every at, belt in @belts {
    if @is_in_order() and belt.rapidities.any(other => (Int(other) - rapidity).abs() <= reach) {
      result.0 <= at < result.1
    }
  } by {
    // The range starts before the belt's home ends,
    starts_rise(@bins, Int(rapidity) - reach - @drift, @homes[at].1)

    // and it ends after that starts.
    starts_rise(@bins, @homes[at].0, Int(rapidity) + reach + @drift)
  }

  (first, end) = @bins.slots_between(Int(rapidity) - reach - @drift, Int(rapidity) + reach + @drift)
  (first / lanes, (Int(end) + lanes - 1) / lanes)
}

// Calls `visit` with the number and the points of each belt that's within `range` along the beam,
// if `may_matter` is true of its least squared separation and its least weight.
pub inline fn Belts.each_around(
  self,
  rapidity: i32,
  range: i32,
  may_matter: fn(F32, F32) -> Bool,
  visit: fn(Int, Points),
) {
  (first, end) = @range_around(rapidity, range)
  for start in first..end by lanes {
    separations = @separations_at_least(start, rapidity)
    lightest = @lightest[start..start + lanes]
    each_lane(masks.bitmask_x16(k => may_matter(separations[k], lightest[k])), offset => {
      visit(start + offset, @belts[start + offset])
    })
  }
}

// A lower bound on the squared separation from each of a row of belts.
inline fn Belts.separations_at_least(self, start: Int, rapidity: i32) -> [F32; lanes] {
  claim every k in 0..lanes {
    every lane in 0..lanes {
      if @is_in_order() and is_in_range(rapidity) and 0 <= start + k < @belts.size {
        result[k] <= squared(F32(apart(@belts[start + k].rapidities[lane], rapidity)))
      }
    }
  } by {
    gap_is_a_bound(
      @lowest[start + k],
      @highest[start + k],
      @belts[start + k].rapidities[lane],
      rapidity,
    )
  }

  lowest = @lowest[start..start + lanes]
  highest = @highest[start..start + lanes]
  var separations = [F32(0); lanes]
  for k in 0..lanes {
    separations[k] = squared(F32(gap_to(lowest[k], highest[k], rapidity)))
  }

  separations
}

inline fn gap_to(low: i32, high: i32, rapidity: i32) -> i32 {
  max(max(low -% rapidity, rapidity -% high), 0)
}
