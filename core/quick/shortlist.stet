// A copy of the clusters around one that's gathering its neighbors, packed into a few rows.
//
// By the anti-kT measure, a cluster that has made a few merges in a row usually goes on until it's
// a jet. Meanwhile nothing else moves, so one shortlist serves for many steps.

import masks
import ./belts { Belts }
import ./distance {
  Leaders, Place, Point, Points, key_of, lesser, places, squared, squared_separation,
}
import ./position { Position }
import ./rows { Key, Slot, lanes }

pub type Shortlist {
  points: [Points; places / lanes] = [Points {}; places / lanes],
  slots: [Slot; places] = [0; places],
  row_count: RowCount = 0,

  // Scratch space for filling it. Each entry has a belt's number, above a mask of its lanes.
  found: [u64; places + 1] = [0; places + 1],

  // It has every cluster within `span` of the center, and every lighter one that's within reach
  // of any position within `leeway` of it.
  center: Position = Position { rapidity: 0, azimuth: 0 },
  span: F32 = 0.0,
  leeway: F32 = 0.0,

  // The weight of the cluster that it was filled for. A merge can make that heavier.
  pub readonly heaviest: F32 = 0.0,
}

type RowCount = Int where 0 <= it <= places / lanes

pub inline fn Shortlist.new() -> Shortlist { Shortlist {} }

// Returns how many clusters there are within the span. If that's above `places`, they don't fit,
// and the shortlist has to be filled again.
pub simd fn Shortlist.fill(edit self, belts: Belts, from: Point, span: F32) -> Int {
  claim identical(@heaviest, from.weight)

  (@center, @heaviest) = (from.position, from.weight)
  @leeway = F32(belts.reach.grains / 4)
  @span = lesser(span, F32(belts.reach.grains) + @leeway)
  count = @find_around(belts, from, belts.reach.grains + belts.reach.grains / 4)
  if count <= places { @copy_found(belts, count) }
  count
}

// Notes and counts the clusters that are within the span, or lighter and within `range`.
inline fn Shortlist.find_around(edit self, belts: Belts, from: Point, range: i32) -> Int {
  area = Area {
    weight: from.weight,
    span_squared: @span * @span,
    range_squared: F32(range) * F32(range),
  }

  var at: Size = 0, count = 0
  belts.each_around(
    from.position.rapidity,
    range,
    (separation, lightest) => area.has(separation, lightest),
    (number, belt) => {
      mask = masks.bitmask_x16(k => {
        to = belt.point(k)
        area.has(squared_separation(to.position, from.position), to.weight)
      })

      // An empty mask is written too, and then overwritten, since a branch would be unpredictable.
      @found[min(at, places)] = (u64.wrap(number) <<% lanes) | mask
      at += Int(mask != 0)
      count += mask.count_ones()
    },
  )

  count
}

type Area { weight: F32, span_squared: F32, range_squared: F32 }

inline fn Area.has(self, separation: F32, weight: F32) -> Bool {
  (separation <= if weight < @weight { @range_squared } else { @span_squared }) & (weight > 0.0)
}

inline fn Shortlist.copy_found(edit self, belts: Belts, count: Int) {
  // This is one loop over all the masks, since the end of each would be an unpredictable branch.
  // For the same reason, it's an XOR that moves on to the next entry when a mask runs out.
  var at: Size = 0, entry = @found[0]
  for place in 0..count {
    slot = (u32.wrap(entry >> lanes) *% lanes) | u32(entry.trailing_zeros() % lanes)
    @points[place / lanes].store(place % lanes, belts.point_at(slot))
    @slots[place] = slot
    entry = masks.clear_first_set_bit(entry)
    is_done = u16.wrap(entry) == 0
    entry ^= (entry ^ @found[at + 1]) & u64.wrap(-Int(is_done))
    at += Int(is_done)
  }

  @row_count = count.ceil_div(lanes)
  if count % lanes != 0 { @points[count / lanes].truncate(count % lanes) }
}

// The best partner's key and place, and the next key.
pub inline fn Shortlist.best(self, from: Point) -> (Key, Place, Key) {
  var leaders = Leaders()
  for row in 0..@row_count {
    var distances = [F32(0); lanes]
    for k in 0..lanes {
      to = @points[row].point(k)
      distances[k] = squared_separation(to.position, from.position) * lesser(from.weight, to.weight)
    }

    leaders.add(row, distances)
  }

  leaders.best()
}

// A key that's below that of every partner that isn't on the list.
pub inline fn Shortlist.horizon(self, from: Point) -> Key {
  proved require from.weight <= @heaviest

  drift = distance.separation_at_most(@center, from.position)
  span = 0.9999 * @span  // This allows for the rounding in `fill`.
  if drift < lesser(span, @leeway) { key_of(squared(span - drift) * from.weight) } else { 0 }
}

pub inline fn Shortlist.slot_at(self, place: Place) -> Slot { @slots[place] }

pub inline fn Shortlist.remove(edit self, place: Place) {
  @points[place / lanes].weights[place % lanes] = F32.nan()
}
