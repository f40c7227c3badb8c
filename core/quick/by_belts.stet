// The quick search for many particles, in which a cluster only looks at the belts around it.
//
// Every pair of clusters is covered by the plan of one of them: at first the lighter, and later the
// one that changed last. So no step is below the least key on the agenda.

import ../momentum { Momentum }
import ../outcome { Merge, Outcome }
import ../steps { Measure, Radius }
import ./agenda { Agenda }
import ./belts { Belts }
import ./close_call { clear_best, most_close_steps }
import ./distance { Plan, Point, ceiling, lesser, point_of, unknown }
import ./rows { Key, Slot, lanes, no_key }
import ./shortlist { Shortlist }

// These constants were chosen for speed, and none of them changes an answer.

// A cluster gets a shortlist after this many merges in a row.
const sprint_after = 4

// How many clusters a shortlist should have. A longer one is filled less often, but is slower to
// search.
const wanted = F32(70)

// This is added to both counts when a shortlist is resized, so that one that was empty or nearly so
// grows about five times at most.
const damping = 16

// A shortlist that overflows has probably run into a spray, which is far denser than the rest of
// it. So the next one shrinks by this too, on top of what its count suggests.
const overflow_shrink = F32(0.25)

// A sprint ends if this many shortlists in a row were no use.
const most_setbacks = 8

// A close call may have one more step for this many particles. More steps are close by chance in a
// large event, and starting it again costs more.
const particles_per_extra_step = 1024

// Times count the steps that have been taken.
type Cluster {
  momentum: Momentum,
  name: u32,
  changed_at: u32,
  planned_at: u32,
  partner: Slot,
  others: Key,
}

type Search {
  measure: Measure,
  radius: Radius,
  clusters: List<Cluster>,  // By slot.
  belts: Belts,
  agenda: Agenda,
  outcome: Outcome,
  now: u32 = 0,
  merge_count: Size = 0,
}

pub fn outcome_of(momenta: [Momentum], measure: Measure, radius: Radius) -> Outcome? {
  var search = Search(momenta, measure, radius)
  if not search.belts.are_flat() and search.run() { take search.outcome } else { none }
}

simd fn Search.new(momenta: [Momentum], measure: Measure, radius: Radius) -> Search {
  (sorted, names) = Belts.of(distance.points_of(momenta, measure), momenta.size, radius)
  var clusters = names.map(name => Cluster {
    momentum: momenta[name],
    name,
    changed_at: 0,
    planned_at: 0,
    partner: 0,
    others: 0,
  })

  var keys = List.filled(names.size.ceil_div(lanes), [no_key; lanes])
  for at in 0..keys.size {
    plans = sorted.first_plans(at)
    keys[at] = plans.keys
    for lane in 0..min(lanes, clusters.size - at * lanes) {
      edit cluster = clusters[at * lanes + lane]
      (cluster.partner, cluster.others) = (plans.partners[lane], plans.others[lane])
    }
  }

  found = Outcome { merges: List.filled(clusters.size, Merge { kept: 0, absorbed: 0 }) }
  Search { measure, radius, clusters, belts: sorted, agenda: Agenda(keys), outcome: found }
}

// Returns false if it gave up.
simd fn Search.run(edit self) -> Bool {
  var list = Shortlist()
  while @agenda.least() != no_key {
    slot = @agenda.first()
    if @pursue(edit list, slot) is some(limit) and not @settle(limit) { return false }
  }

  if @now != @clusters.size { panic("each step leaves one cluster fewer") }
  @outcome.merges.truncate(@merge_count)
  true
}

// Takes the agenda's first cluster in hand, and follows it for as long as it has the best step.
// Meanwhile it stays out of the agenda and the belts. If it stops at a step that's too close to
// call, this returns that step's ceiling.
inline fn Search.pursue(edit self, edit list: Shortlist, first: Slot) -> Key? {
  var slot = first, point = @belts.point_at(first), plan = @first_plan(), streak = 0
  @withdraw(slot)
  loop {
    if plan.partner == unknown { plan = @belts.plan(slot, point) }
    if plan.key > @agenda.least() {
      @put_back(slot, point, plan)
      return none
    }

    partner = plan.partner
    if partner == slot {
      limit = ceiling(plan.key, point.weight)
      if min(plan.others, @agenda.least()) <= limit {
        @put_back(slot, point, plan)
        return limit
      }

      @finish(slot)
      return none
    }

    // The next search has to wait for this, so it's begun before the bookkeeping.
    sum = @clusters[slot].momentum.plus(@clusters[partner].momentum)
    merged = point_of(sum, @measure)

    (other, their_key) = (@belts.point_at(partner), @agenda.key_of(partner))
    @withdraw(partner)
    limit = ceiling(plan.key, lesser(point.weight, other.weight))
    theirs = @clusters[partner]
    has_rival = their_key <= limit and (theirs.partner != slot or theirs.others <= limit)
    if has_rival or min(plan.others, @agenda.least()) <= limit {
      @put_back(slot, point, plan)
      @belts.store(partner, other)
      @agenda.insert(partner, their_key)
      return limit
    }

    // The sum is nearest to the harder of the two, so it stays in that one's belt.
    is_partner_harder = (other.weight > point.weight) == (@measure is :kt)
    (kept, absorbed) = swapped_if(is_partner_harder, slot, partner)
    @merge(kept, absorbed, sum)
    (slot, point, plan.partner) = (kept, merged, unknown)
    streak += 1
    if streak >= sprint_after and @measure is :anti_kt {
      (point, plan) = @sprint(edit list, slot, point)
    }
  }
}

// The plan of the agenda's first cluster. If that has gone stale, its key is still a lower bound.
inline fn Search.first_plan(self) -> Plan {
  slot = @agenda.first()
  partner = if @is_fresh(slot) { @clusters[slot].partner } else { unknown }
  Plan { key: @agenda.least() & -lanes, partner, others: @clusters[slot].others }
}

// This uses XOR since a branch would be unpredictable: either of two clusters may be the harder.
inline fn swapped_if(should_swap: Bool, a: Slot, b: Slot) -> (Slot, Slot) {
  difference = (a ^ b) * u32(should_swap)
  (a ^ difference, b ^ difference)
}

// Lets the cluster in hand gather its neighbors for as long as that's clearly the best step.
// Returns where that leaves it, and its next plan if that's known.
simd fn Search.sprint(edit self, edit list: Shortlist, slot: Slot, start: Point) -> (Point, Plan) {
  var point = start

  // These are squared radii. A shortlist covers the circle that has been cleared of partners, and a
  // shell around it that's resized each time to hold about `wanted` of them.
  var cleared = F32(0), shell = wanted * @belts.spacing_squared, setbacks = 0
  while setbacks < most_setbacks {
    count = list.fill(@belts, point, (cleared + shell).sqrt())
    shell *= (wanted + F32(damping)) / F32(count + damping)
    setbacks += 1
    if count > distance.places {
      shell *= overflow_shrink
      continue
    }

    while point.weight <= list.heaviest {
      (key, place, second) = list.best(point)
      partner = list.slot_at(place)
      finish = @belts.finish(slot, point)
      if key < finish.key {
        sum = @clusters[slot].momentum.plus(@clusters[partner].momentum)
        merged = point_of(sum, :anti_kt)
        list.remove(place)
        if ceiling(key, point.weight)
            < min(second, min(min(finish.key, @agenda.least()), list.horizon(point))) {
          @merge(slot, partner, sum)
          @withdraw(partner)
          (point, setbacks) = (merged, 0)
          continue
        }
      }

      horizon = list.horizon(point)
      if ceiling(min(key, finish.key), point.weight) < horizon {
        return (point, Plan { key, partner, others: min(second, horizon) }.or_else(finish))
      }

      cleared = distance.distance_of(min(key, horizon)) / point.weight
      break
    }
  }

  (point, Plan { key: 0, partner: unknown, others: 0 })
}

inline fn Search.merge(edit self, slot: Slot, absorbed: Slot, sum: Momentum) {
  @now += 1
  their_name = @clusters[absorbed].name
  @clusters[absorbed].changed_at = @now
  edit own = @clusters[slot]
  merge = Merge { kept: min(own.name, their_name), absorbed: max(own.name, their_name) }
  (own.momentum, own.name, own.changed_at) = (sum, merge.kept, @now)
  @outcome.merges[@merge_count] = merge
  @merge_count += 1
}

inline fn Search.finish(edit self, slot: Slot) {
  @now += 1
  @clusters[slot].changed_at = @now
  @outcome.finishes.push(@clusters[slot].name)
}

inline fn Search.withdraw(edit self, slot: Slot) {
  @belts.vacate(slot)
  @agenda.remove(slot)
}

inline fn Search.is_fresh(self, slot: Slot) -> Bool {
  cluster = @clusters[slot]
  cluster.partner != unknown and @clusters[cluster.partner].changed_at <= cluster.planned_at
}

inline fn Search.put_back(edit self, slot: Slot, point: Point, plan: Plan) {
  @belts.store(slot, point)
  @agenda.insert(slot, plan.key)
  edit cluster = @clusters[slot]
  (cluster.planned_at, cluster.partner, cluster.others) = (@now, plan.partner, plan.others)
}

// Takes the best of the steps whose keys are within the limit. Returns false at a near tie, or if
// there are too many.
simd fn Search.settle(edit self, limit: Key) -> Bool {
  var owners = List<(Slot, Key)>(), steps = List<(Slot, Slot)>()
  while @agenda.least() <= limit {
    slot = @agenda.first()
    owners.push((slot, @agenda.least()))
    @agenda.remove(slot)
    if @clusters[slot].others <= limit {
      for partner in @belts.partners_within(slot, limit) { steps.push((slot, partner)) }
    } else if @is_fresh(slot) {
      steps.push((slot, @clusters[slot].partner))
    }

    if steps.size > most_close_steps + @clusters.size / particles_per_extra_step { return false }
  }

  for (slot, key) in owners { @agenda.insert(slot, key) }
  (a, b) = clear_best(steps, slot => @clusters[slot].momentum, @measure, @radius) else return false
  for slot in [a, b] { @withdraw(slot) }
  if a == b {
    @finish(a)
  } else {
    sum = @clusters[a].momentum.plus(@clusters[b].momentum)
    @merge(a, b, sum)
    @put_back(a, point_of(sum, @measure), Plan { key: 0, partner: unknown, others: 0 })
  }

  true
}
