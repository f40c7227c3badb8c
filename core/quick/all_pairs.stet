// The quick search for a few hundred particles or fewer, as in trimming a jet.
//
// Each cluster remembers its best step, and a key that its others aren't below. A new cluster is
// measured against all the rest, and each of them takes on that pair. So a step is one pass over
// the rows, which also finds the next step.

import masks
import ../momentum { Momentum }
import ../outcome { Merge, Outcome }
import ../steps { Measure, Radius }
import ./belts { Belts }
import ./close_call { clear_best }
import ./distance { Point, Points, Reach, ceiling, lesser, point_of, squared_separation }
import ./rows { Key, Slot, lanes, least_of, no_key }

// A best key's low bits are its partner's slot. When that partner changes or leaves, the best key
// falls back on the second, and a cluster whose two keys are that close has to look around again.
type Row {
  points: Points = Points {},
  best: [Key; lanes] = [no_key; lanes],
  second: [Key; lanes] = [no_key; lanes],
  names: [u32; lanes] = [0; lanes],
}

// The least key, whose low bits are its cluster's slot, and the least of any other cluster.
type Front { key: Key, next: Key }

// With more particles than this, it pays to sort them before making their first plans.
const unsorted_limit = 128

// Stands for no slot.
const nobody = u32.max_value()

pub simd fn outcome_of(particles: [Momentum], measure: Measure, radius: Radius) -> Outcome? {
  points = distance.points_of(particles, measure)
  mask = mask_for(points.size)
  var (clusters, momenta) = if particles.size <= unsorted_limit {
    (planned_from_all(points, particles.size, Reach(radius)), copy particles)
  } else {
    (sorted, names) = Belts.of(points, particles.size, radius)
    (planned_from_nearby(sorted, names), names.map(name => particles[name]))
  }

  var found = Outcome {}
  found.merges.reserve_exact(momenta.size - 1)
  if run(edit clusters, edit momenta, edit found, measure, radius, mask) { found } else { none }
}

// The bits of a key that hold a slot.
inline fn mask_for(row_count: Size) -> Key { i32((1 << (row_count * lanes - 1).bit_width()) - 1) }

inline fn marked(distance: F32, slot: i32, mask: Key) -> Key {
  (i32.wrap(distance.bits()) & ~mask) | slot
}

// Each pair is left to its lighter particle, which is likely to be the first of the two to change.
inline fn planned_from_all(points: [Points], count: Size, reach: Reach) -> List<Row> {
  mask = mask_for(points.size)
  var clusters = points.map(row => Row { points: row })
  var slots = [i32(0); lanes]
  for k in 0..lanes { slots[k] = i32(k) }
  for at in 0..clusters.size {
    own = copy clusters[at].points
    var best = [no_key; lanes], second = [no_key; lanes], ranks = [no_key; lanes]
    for k in 0..lanes {
      best[k] = marked(reach.radius_squared * own.weights[k], slots[k], mask)
      ranks[k] = marked(own.weights[k], slots[k], mask)
    }

    for slot in 0..count {
      to = clusters[slot / lanes].points.point(slot % lanes)
      for k in 0..lanes {
        from = own.point(k)
        distance = squared_separation(from.position, to.position) * lesser(from.weight, to.weight)
        key = if ranks[k] < marked(to.weight, i32.wrap(slot), mask) {
          marked(distance, i32.wrap(slot), mask)
        } else {
          no_key
        }

        second[k] = min(second[k], max(best[k], key))
        best[k] = min(best[k], key)
      }
    }

    (clusters[at].best, clusters[at].second) = (best, second)
    for k in 0..lanes { clusters[at].names[k] = u32.wrap(slots[k]) }
    for k in 0..lanes { slots[k] = slots[k] +% lanes }
  }

  clusters
}

inline fn planned_from_nearby(sorted: Belts, names: [u32]) -> List<Row> {
  var clusters = List.filled(names.size.ceil_div(lanes), Row {})
  mask = mask_for(clusters.size)
  for at, edit row in clusters {
    plans = sorted.first_plans(at)
    row.points = sorted.belt(at)
    for k in 0..lanes {
      // If the partner is unknown the two keys are equal, so any slot will do.
      partner = if plans.partners[k] == distance.unknown { 0 } else { plans.partners[k] }
      row.best[k] = (plans.keys[k] & ~mask) | i32.wrap(partner)
      row.second[k] = max(plans.keys[k], plans.others[k]) & ~mask
    }
  }

  for slot, name in names { clusters[slot / lanes].names[slot % lanes] = name }
  clusters
}

// Returns false if it gave up.
simd fn run(
  edit clusters: [Row],
  edit momenta: [Momentum],
  edit found: Outcome,
  measure: Measure,
  radius: Radius,
  mask: Key,
) -> Bool {
  reach = Reach(radius)
  var count = u32(momenta.size), looks = 0
  var changed = nobody, gone = nobody, point = clusters[0].points.point(0), range = -F32.infinity()
  while count > 0 {
    var front =
      update(edit clusters[..(count + lanes - 1) / lanes], point, range, changed, gone, count, mask)
    if changed != nobody {
      finish = marked(reach.radius_squared * point.weight, i32.wrap(changed), mask)
      edit row = clusters[changed / lanes]
      row.points.store(changed % lanes, point)
      (row.best[changed % lanes], row.second[changed % lanes]) = (finish, no_key)
      front = Front { key: min(front.key, finish), next: min(front.next, max(front.key, finish)) }
    }

    var slot = u32.wrap(front.key & mask)
    var partner = u32.wrap(clusters[slot / lanes].best[slot % lanes] & mask)
    point = clusters[slot / lanes].points.point(slot % lanes)
    second = clusters[slot / lanes].second[slot % lanes]

    // If the two keys are this close, the partner may not be a cluster at all.
    is_unsure = second <= front.key | mask

    // Clusters that really are in a close call could pass it among themselves forever.
    if is_unsure and looks < count {
      looks += 1
      vacate(edit clusters[slot / lanes], slot % lanes)
      (changed, gone, range) = (slot, nobody, reach.squared)
      continue
    }

    limit = if is_unsure {
      no_key
    } else {
      weight = lesser(clusters[partner / lanes].points.weights[partner % lanes], point.weight)
      ceiling(max(front.key, 0) | mask, weight)
    }

    if min(front.next, second) & ~mask <= limit {
      (slot, partner) = settle(clusters, momenta[..count], measure, radius) else return false
    }

    // The last cluster fills the slot that this step frees, so there are ever fewer rows.
    name = clusters[slot / lanes].names[slot % lanes]
    their_name = clusters[partner / lanes].names[partner % lanes]
    gone = max(slot, partner)
    (count, looks) = (count - 1, 0)
    if slot == partner {
      found.finishes.push(name)
      move(edit clusters, edit momenta, count, gone)
      (changed, range) = (nobody, -F32.infinity())
    } else {
      (changed, range) = (min(slot, partner), reach.squared)
      sum = momenta[slot].plus(momenta[partner])
      momenta[changed] = sum
      move(edit clusters, edit momenta, count, gone)
      vacate(edit clusters[changed / lanes], changed % lanes)
      clusters[changed / lanes].names[changed % lanes] = min(name, their_name)
      point = point_of(sum, measure)
      found.merges.push(Merge { kept: min(name, their_name), absorbed: max(name, their_name) })
    }
  }

  true
}

inline fn vacate(edit row: Row, lane: Int) {
  require 0 <= lane < lanes

  (row.points.weights[lane], row.best[lane], row.second[lane]) = (F32.nan(), no_key, no_key)
}

inline fn move(edit clusters: [Row], edit momenta: [Momentum], from: Slot, to: Slot) {
  momenta[to] = momenta[from]
  (source, lane) = (from / lanes, from % lanes)
  point = clusters[source].points.point(lane)
  (best, second, name) =
    (clusters[source].best[lane], clusters[source].second[lane], clusters[source].names[lane])
  edit row = clusters[to / lanes]
  row.points.store(to % lanes, point)
  (row.best[to % lanes], row.second[to % lanes], row.names[to % lanes]) = (best, second, name)
  vacate(edit clusters[source], lane)
}

// Tells every cluster that `changed` is now at this point, and that `moved` has replaced `gone`.
// Those whose squared separation from the point is within `range` take on that pair.
inline fn update(
  edit clusters: [Row],
  point: Point,
  range: F32,
  changed: Slot,
  gone: Slot,
  moved: Slot,
  mask: Key,
) -> Front {
  var least = [no_key; lanes], next = [no_key; lanes], slots = [i32(0); lanes]
  for k in 0..lanes { slots[k] = i32(k) }
  for edit row in clusters {
    distances = row.points.distances(point, range)
    for k in 0..lanes {
      partner = u32.wrap(row.best[k] & mask)
      renamed = if partner == moved {
        row.best[k] ^ (i32.wrap(moved ^ gone) & mask)
      } else {
        row.best[k]
      }

      before = if (partner == changed) | (partner == gone) { row.second[k] } else { renamed }
      key = marked(distances[k], i32.wrap(changed) & mask, mask)
      best = min(before, key)
      row.second[k] = min(row.second[k], max(before, key))
      row.best[k] = best
      own = (best & ~mask) | slots[k]
      next[k] = min(next[k], max(least[k], own))
      least[k] = min(least[k], own)
      slots[k] = slots[k] +% lanes
    }
  }

  key = least_of(least)
  for k in 0..lanes {
    next[k] = if least[k] == key { next[k] } else { least[k] }
  }

  Front { key, next: least_of(next) }
}

// Returns the best step, unless there's a near tie.
simd fn settle(
  clusters: [Row],
  momenta: [Momentum],
  measure: Measure,
  radius: Radius,
) -> (Slot, Slot)? {
  reach = Reach(radius)
  mask = mask_for(clusters.size)
  var order = List.filled_by(
    momenta.size,
    slot => (clusters[slot / lanes].best[slot % lanes] & ~mask) | i32(slot),
  )
  var limit = i32.wrap(F32.max_value().bits()), steps = List<(F32, Slot, Slot)>()
  while order.min() is some(key) and key & ~mask <= limit {
    slot = u32(key & mask)
    order[slot] = no_key
    from = clusters[slot / lanes].points.point(slot % lanes)
    finish = reach.radius_squared * from.weight
    steps.push((finish, slot, slot))
    limit = min(limit, ceiling(distance.key_of(finish), from.weight))
    for at, row in clusters[..momenta.size.ceil_div(lanes)] {
      distances = row.points.distances(from, reach.squared)
      most = distance.distance_of(limit)
      rows.each_lane(masks.bitmask_x16(k => distances[k] <= most), lane => {
        partner = u32(at * lanes + lane)
        if partner != slot {
          steps.push((distances[lane], slot, partner))
          limit = min(
            limit,
            ceiling(
              distance.key_of(distances[lane]),
              lesser(from.weight, row.points.weights[lane]),
            ),
          )
        }
      })
    }

    steps.retain(step => step.0 <= distance.distance_of(limit))
    if steps.size > 64 { return none }
  }

  clear_best(steps.map(step => (step.1, step.2)), slot => momenta[slot], measure, radius)
}
