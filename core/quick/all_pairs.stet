// The quick search for a few hundred particles or fewer, as in trimming a jet.
//
// Each cluster remembers its best step, and a key that its others aren't below. A new cluster is
// measured against all the rest, and each of them takes on that pair. So a step is one pass over
// the rows, which also finds the next step.

import masks
import ../momentum { Momentum }
import ../outcome { Merge, Outcome }
import ../steps { Measure, Radius }
import ./belts { Belts }
import ./close_call { clear_best, most_close_steps }
import ./distance { Point, Points, Reach, ceiling, lesser, point_of, squared_separation }
import ./rows { Key, Slot, lanes, least_of, no_key }

// A best key's low bits are its partner's slot. When that partner changes or leaves, the best key
// falls back on the second, and a cluster whose two keys are that close has to look around again.
type Row {
  points: Points = Points {},
  best: [Key; lanes] = [no_key; lanes],
  second: [Key; lanes] = [no_key; lanes],
  names: [u32; lanes] = [0; lanes],
}

// The least key, whose low bits are its cluster's slot, and the least of any other cluster.
type Front { key: Key, next: Key }

// With more particles than this, it pays to sort them before making their first plans.
const unsorted_limit = 128

// The clusters fill the first `count` slots. The last one moves into each slot that a step frees,
// so there are ever fewer rows to pass over.
type Search {
  measure: Measure,
  radius: Radius,
  reach: Reach,
  mask: Key,
  clusters: List<Row>,
  momenta: List<Momentum>,  // By slot.
  count: u32,
  outcome: Outcome = Outcome {},
}

pub simd fn outcome_of(particles: [Momentum], measure: Measure, radius: Radius) -> Outcome? {
  points = distance.points_of(particles, measure)
  (clusters, momenta) = if particles.size <= unsorted_limit {
    (planned_from_all(points, particles.size, Reach(radius)), copy particles)
  } else {
    (sorted, names) = Belts.of(points, particles.size, radius)
    (planned_from_nearby(sorted, names), names.map(name => particles[name]))
  }

  run(clusters, momenta, measure, radius)
}

// The bits of a key that hold a slot.
inline fn mask_for(row_count: Size) -> Key { i32((1 << (row_count * lanes - 1).bit_width()) - 1) }

inline fn marked(distance: F32, slot: i32, mask: Key) -> Key {
  (i32.wrap(distance.bits()) & ~mask) | slot
}

// Each pair is left to its lighter particle, which is likely to be the first of the two to change.
inline fn planned_from_all(points: [Points], count: Size, reach: Reach) -> List<Row> {
  mask = mask_for(points.size)
  var clusters = points.map(row => Row { points: row })
  var slots = [i32(0); lanes]
  for k in 0..lanes { slots[k] = i32(k) }
  for at in 0..clusters.size {
    own = copy clusters[at].points
    var best = [no_key; lanes], second = [no_key; lanes], ranks = [no_key; lanes]
    for k in 0..lanes {
      best[k] = marked(reach.radius_squared * own.weights[k], slots[k], mask)
      ranks[k] = marked(own.weights[k], slots[k], mask)
    }

    for slot in 0..count {
      to = clusters[slot / lanes].points.point(slot % lanes)
      for k in 0..lanes {
        from = own.point(k)
        distance = squared_separation(from.position, to.position) * lesser(from.weight, to.weight)
        key = if ranks[k] < marked(to.weight, i32.wrap(slot), mask) {
          marked(distance, i32.wrap(slot), mask)
        } else {
          no_key
        }

        second[k] = min(second[k], max(best[k], key))
        best[k] = min(best[k], key)
      }
    }

    (clusters[at].best, clusters[at].second) = (best, second)
    for k in 0..lanes { clusters[at].names[k] = u32.wrap(slots[k]) }
    for k in 0..lanes { slots[k] = slots[k] +% lanes }
  }

  clusters
}

inline fn planned_from_nearby(sorted: Belts, names: [u32]) -> List<Row> {
  var clusters = List.filled(names.size.ceil_div(lanes), Row {})
  mask = mask_for(clusters.size)
  for at, edit row in clusters {
    plans = sorted.first_plans(at)
    row.points = sorted.belt(at)
    for k in 0..lanes {
      // If the partner is unknown the two keys are equal, so any slot will do.
      partner = if plans.partners[k] == distance.unknown { 0 } else { plans.partners[k] }
      row.best[k] = (plans.keys[k] & ~mask) | i32.wrap(partner)
      row.second[k] = max(plans.keys[k], plans.others[k]) & ~mask
    }
  }

  for slot, name in names { clusters[slot / lanes].names[slot % lanes] = name }
  clusters
}

// Starts from the clusters' first plans, and returns none if it gives up.
//
// A step takes so little time that all it calls but `settle` is inline. That also gives each kind
// of step a pass of its own, which does only what that step needs.
simd fn run(
  take clusters: List<Row>,
  take momenta: List<Momentum>,
  measure: Measure,
  radius: Radius,
) -> Outcome? {
  (mask, count) = (mask_for(clusters.size), u32(momenta.size))
  var search = Search { measure, radius, reach: Reach(radius), mask, clusters, momenta, count }
  search.outcome.merges.reserve_exact(count - 1)

  var front = search.pass((edit _row) => {})
  while search.count > 0 {
    front = search.refreshed(front)
    (slot, partner) = try search.best_step(front)
    front = if slot == partner { search.finish(slot) } else { search.merge(slot, partner) }
  }

  take search.outcome
}

// Has the front cluster look around again, until there's one that's sure of its plan.
inline fn Search.refreshed(edit self, start: Front) -> Front {
  var front = start

  // Clusters that really are in a close call could pass it among themselves forever.
  for _ in 0..@count {
    if not @is_unsure(front) { break }
    front = @look_around(@slot_in(front.key))
  }

  front
}

// If its two keys are this close, the front cluster's partner may not be a cluster at all.
inline fn Search.is_unsure(self, front: Front) -> Bool {
  slot = @slot_in(front.key)
  @clusters[slot / lanes].second[slot % lanes] <= front.key | @mask
}

// The slots of the next step, which are the same for a finish. Returns none at a near tie.
inline fn Search.best_step(self, front: Front) -> (Slot, Slot)? {
  slot = @slot_in(front.key)
  row = @clusters[slot / lanes]
  if not @is_unsure(front) {
    partner = @slot_in(row.best[slot % lanes])
    weight = lesser(@point_at(partner).weight, row.points.weights[slot % lanes])
    rival = min(front.next, row.second[slot % lanes]) & ~@mask
    if rival > ceiling(max(front.key, 0) | @mask, weight) { return (slot, partner) }
  }

  settle(@clusters, @momenta[..@count], @measure, @radius)
}

// Each of the next three changes the clusters in one pass, and returns the new front.
inline fn Search.look_around(edit self, slot: Slot) -> Front {
  (point, reach, mask) = (@point_at(slot), @reach, @mask)
  @vacate(slot)
  others = @pass((edit row) => {
    row.forget(slot, mask)
    row.consider(slot, point, reach, mask)
  })

  @place(slot, point, others)
}

inline fn Search.finish(edit self, slot: Slot) -> Front {
  @outcome.finishes.push(@name_at(slot))
  (last, mask) = (@refill(slot), @mask)
  @pass((edit row) => row.follow_step(slot, slot, last, mask))
}

inline fn Search.merge(edit self, slot: Slot, partner: Slot) -> Front {
  (name, their_name) = (@name_at(slot), @name_at(partner))
  (kept, freed) = (min(slot, partner), max(slot, partner))
  sum = @momenta[slot].plus(@momenta[partner])

  // Time any change to this order. Storing the sum after the refill made trimming 20% slower.
  @momenta[kept] = sum
  @vacate(kept)
  last = @refill(freed)
  point = point_of(sum, @measure)
  @clusters[kept / lanes].names[kept % lanes] = min(name, their_name)
  @outcome.merges.push(Merge { kept: min(name, their_name), absorbed: max(name, their_name) })

  (reach, mask) = (@reach, @mask)
  others = @pass((edit row) => {
    row.follow_step(kept, freed, last, mask)
    row.consider(kept, point, reach, mask)
  })

  @place(kept, point, others)
}

// Revises each row that's in use, and finds the front while the row is still in registers.
inline fn Search.pass(edit self, revise: fn(edit Row)) -> Front {
  var least = [no_key; lanes], next = [no_key; lanes], slots = [i32(0); lanes]
  for k in 0..lanes { slots[k] = i32(k) }
  for edit row in @clusters[..(@count + lanes - 1) / lanes] {
    revise(edit row)
    for k in 0..lanes {
      own = (row.best[k] & ~@mask) | slots[k]
      next[k] = min(next[k], max(least[k], own))
      least[k] = min(least[k], own)
      slots[k] = slots[k] +% lanes
    }
  }

  key = least_of(least)
  for k in 0..lanes {
    next[k] = if least[k] == key { next[k] } else { least[k] }
  }

  Front { key, next: least_of(next) }
}

// Puts a cluster in a vacant slot, after a pass in which the others took on its pairs. That leaves
// it only its own finish to plan.
inline fn Search.place(edit self, slot: Slot, point: Point, others: Front) -> Front {
  finish = marked(@reach.radius_squared * point.weight, i32.wrap(slot), @mask)
  edit row = @clusters[slot / lanes]
  row.points.store(slot % lanes, point)
  (row.best[slot % lanes], row.second[slot % lanes]) = (finish, no_key)
  Front { key: min(others.key, finish), next: min(others.next, max(others.key, finish)) }
}

// Moves the last cluster into a slot that a step has freed, and returns the slot that it was in.
inline fn Search.refill(edit self, freed: Slot) -> Slot {
  @count -= 1
  last = @count
  @momenta[freed] = @momenta[last]
  (point, name) = (@point_at(last), @name_at(last))
  (best, second) =
    (@clusters[last / lanes].best[last % lanes], @clusters[last / lanes].second[last % lanes])
  edit row = @clusters[freed / lanes]
  lane = freed % lanes
  row.points.store(lane, point)
  (row.best[lane], row.second[lane], row.names[lane]) = (best, second, name)
  @vacate(last)
  last
}

inline fn Search.vacate(edit self, slot: Slot) {
  edit row = @clusters[slot / lanes]
  lane = slot % lanes
  (row.points.weights[lane], row.best[lane], row.second[lane]) = (F32.nan(), no_key, no_key)
}

inline fn Search.slot_in(self, key: Key) -> Slot { u32.wrap(key & @mask) }
inline fn Search.name_at(self, slot: Slot) -> u32 { @clusters[slot / lanes].names[slot % lanes] }

inline fn Search.point_at(self, slot: Slot) -> Point {
  @clusters[slot / lanes].points.point(slot % lanes)
}

// Those that planned to merge with this cluster fall back on their second keys.
inline fn Row.forget(edit self, slot: Slot, mask: Key) {
  for k in 0..lanes {
    @best[k] = if u32.wrap(@best[k] & mask) == slot { @second[k] } else { @best[k] }
  }
}

// The same for both clusters of a step, while those whose partner was `last` follow it to `freed`.
// As separate loops, each would have to wait for the one before.
inline fn Row.follow_step(edit self, kept: Slot, freed: Slot, last: Slot, mask: Key) {
  for k in 0..lanes {
    partner = u32.wrap(@best[k] & mask)
    followed = if partner == last { (@best[k] & ~mask) | i32.wrap(freed) } else { @best[k] }
    @best[k] = if (partner == kept) | (partner == freed) { @second[k] } else { followed }
  }
}

// Each takes on its pair with the cluster that's about to be placed in this slot.
inline fn Row.consider(edit self, slot: Slot, point: Point, reach: Reach, mask: Key) {
  distances = @points.distances(point, reach.squared)
  for k in 0..lanes {
    key = marked(distances[k], i32.wrap(slot), mask)
    @second[k] = min(@second[k], max(@best[k], key))
    @best[k] = min(@best[k], key)
  }
}

// Returns the best step, unless there's a near tie or too many steps are close to it.
simd fn settle(
  clusters: [Row],
  momenta: [Momentum],
  measure: Measure,
  radius: Radius,
) -> (Slot, Slot)? {
  reach = Reach(radius)
  mask = mask_for(clusters.size)
  var order = List.filled_by(
    momenta.size,
    slot => (clusters[slot / lanes].best[slot % lanes] & ~mask) | i32(slot),
  )
  var limit = i32.wrap(F32.max_value().bits()), steps = List<(F32, Slot, Slot)>()
  while order.min() is some(key) and key & ~mask <= limit {
    slot = u32(key & mask)
    order[slot] = no_key
    from = clusters[slot / lanes].points.point(slot % lanes)
    finish = reach.radius_squared * from.weight
    steps.push((finish, slot, slot))
    limit = min(limit, ceiling(distance.key_of(finish), from.weight))
    for at, row in clusters[..momenta.size.ceil_div(lanes)] {
      distances = row.points.distances(from, reach.squared)
      most = distance.distance_of(limit)
      rows.each_lane(masks.bitmask_x16(k => distances[k] <= most), lane => {
        partner = u32(at * lanes + lane)
        if partner != slot {
          steps.push((distances[lane], slot, partner))
          limit = min(
            limit,
            ceiling(
              distance.key_of(distances[lane]),
              lesser(from.weight, row.points.weights[lane]),
            ),
          )
        }
      })
    }

    steps.retain(step => step.0 <= distance.distance_of(limit))
    if steps.size > most_close_steps { return none }
  }

  clear_best(steps.map(step => (step.1, step.2)), slot => momenta[slot], measure, radius)
}
