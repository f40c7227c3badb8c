// Takes the same steps as `clustering.history`, in far less time, as long as none is a near tie.
//
// It decides in F32 wherever one step is clearly the best, and settles a close call in F64. If that
// turns out to be a near tie it gives up, and leaves the whole event to the careful version.
//
// Every pair of clusters is covered by the plan of one of them: at first the lighter, and later the
// one that changed last. So no step is below the least key on the agenda.

import hint
import ./agenda { Agenda }
import ./all_pairs
import ./belts { Belts }
import ./clustering { Measure, Radius }
import ./distance { Plan, Point, ceiling, lesser, point_of, unknown }
import ./momentum { Momentum }
import ./outcome { Merge, Outcome }
import ./rows { Key, Slot, lanes, no_key }
import ./shortlist { Shortlist }

// From π up, a merge could cancel all transverse momentum, and leave a cluster with no position.
const widest_radius = 3.0

// Up to this many particles, it's quickest to compare all pairs.
table all_pairs_limit(measure: Measure) -> Size {
  :anti_kt => 100
  :kt      => 400
}

const sprint_after = 3

// Times count the steps that have been taken.
type Cluster { name: u32, changed_at: u32, planned_at: u32, partner: Slot, others: Key }

type Search {
  measure: Measure,
  radius: Radius,
  min_pt: F64,
  momenta: List<Momentum>,  // By name.
  clusters: List<Cluster>,  // By slot.
  belts: Belts,
  agenda: Agenda,
  outcome: Outcome,
  now: u32 = 0,
}

// Every particle must have a direction, and no sum of them may overflow.
pub fn outcome_of(
  take momenta: List<Momentum>,
  measure: Measure,
  radius: Radius,
  min_pt: F64,
) -> Outcome? {
  if momenta.is_empty() { return Outcome {} }
  if radius > widest_radius { return none }
  if momenta.size <= all_pairs_limit(measure) {
    return all_pairs.outcome_of(momenta, measure, radius, min_pt)
  }

  var search = Search(momenta, measure, radius, min_pt)
  if search.run() { take search.outcome } else { none }
}

simd fn Search.new(
  take momenta: List<Momentum>,
  measure: Measure,
  radius: Radius,
  min_pt: F64,
) -> Search {
  (sorted, names) = Belts.of(distance.points_of(momenta, measure), momenta.size, radius)
  var clusters =
    names.map(name => Cluster { name, changed_at: 0, planned_at: 0, partner: 0, others: 0 })
  var keys = List.filled(names.size.ceil_div(lanes), [no_key; lanes])
  for at in 0..keys.size {
    plans = sorted.first_plans(at)
    keys[at] = plans.keys
    for lane in 0..min(lanes, clusters.size - at * lanes) {
      edit cluster = clusters[at * lanes + lane]
      (cluster.partner, cluster.others) = (plans.partners[lane], plans.others[lane])
    }
  }

  var found = Outcome {}
  found.merges.reserve_exact(momenta.size - 1)
  Search {
    measure,
    radius,
    min_pt,
    momenta,
    clusters,
    belts: sorted,
    agenda: Agenda(keys),
    outcome: found,
  }
}

// Returns false if it gave up.
simd fn Search.run(edit self) -> Bool {
  var list = Shortlist()
  while @agenda.least() != no_key {
    // This cluster is taken in hand, and stays out of the agenda and the belts while it has the
    // best step.
    var slot = @agenda.first()
    var point = @belts.point_at(slot)
    var plan = Plan {
      key: @agenda.least() & -lanes,
      partner: @clusters[slot].partner,
      others: @clusters[slot].others,
    }

    var is_fresh = @is_fresh(slot), streak = 0
    @belts.vacate(slot)
    @agenda.remove(slot)
    loop {
      if not is_fresh {
        if streak >= sprint_after and @measure is :anti_kt {
          (point, plan) = @sprint(edit list, slot, point)
        } else {
          plan.partner = unknown
        }

        if plan.partner == unknown { plan = @belts.plan(slot, point) }
        if plan.key > @agenda.least() {
          @put_back(slot, point, plan)
          break
        }
      }

      is_fresh = false
      var partner = plan.partner
      var other = point
      var rivals = plan.others
      if partner != slot {
        other = @belts.point_at(partner)
        theirs = @clusters[partner]
        rivals =
          min(rivals, if theirs.partner == slot { theirs.others } else { @agenda.key_of(partner) })
      }

      limit = ceiling(plan.key, lesser(point.weight, other.weight))
      their_key = @agenda.key_of(partner)
      @belts.vacate(partner)
      if partner != slot { @agenda.remove(partner) }
      if min(rivals, @agenda.least()) <= limit {
        hint.cold_path()
        @put_back(slot, point, plan)
        if partner != slot {
          @belts.store(partner, other)
          @agenda.insert(partner, their_key)
        }

        (slot, partner) = @settle(limit) else return false
        (point, other) = (@belts.point_at(slot), @belts.point_at(partner))
        @withdraw(slot)
        @withdraw(partner)
      }

      @now += 1
      @clusters[slot].changed_at = @now
      @clusters[partner].changed_at = @now
      (name, their_name) = (@clusters[slot].name, @clusters[partner].name)
      if partner == slot {
        @outcome.finish(name, @momenta[name], @min_pt)
        break
      }

      sum = @momenta[name].plus(@momenta[their_name])
      merge = Merge { kept: min(name, their_name), absorbed: max(name, their_name) }

      // The sum is nearest to the harder of the two, so it stays in that one's belt.
      slot ^= (slot ^ partner) * u32((other.weight > point.weight) == (@measure is :kt))
      point = point_of(sum, @measure)
      @momenta[merge.kept] = sum
      @clusters[slot].name = merge.kept
      @outcome.merges.push(merge)
      streak += 1
    }
  }

  if @now != @momenta.size { panic("each step leaves one cluster fewer") }
  true
}

// Lets the cluster in hand gather its neighbors for as long as that's clearly the best step.
// Returns where that leaves it, and its next plan if that's known.
simd fn Search.sprint(edit self, edit list: Shortlist, slot: Slot, start: Point) -> (Point, Plan) {
  hint.no_inline()
  var name = @clusters[slot].name, point = start
  var sum = @momenta[name], plan = Plan { key: 0, partner: unknown, others: 0 }
  wanted = F32(48)
  var cleared = F32(0), shell = wanted * @belts.spacing_squared, setbacks = 0
  while plan.partner == unknown and setbacks < 8 {
    count = list.fill(@belts, point, (cleared + shell).sqrt())
    shell *= (wanted + 16.0) / F32(count + 16)
    setbacks += 1
    if count > distance.places {
      shell *= 0.25
      continue
    }

    heaviest = point.weight
    while point.weight <= heaviest {
      (key, place, second) = list.best(point)
      partner = list.slot_at(place)
      finish = @belts.finish(slot, point)
      horizon = list.horizon(point)
      if ceiling(key, point.weight) >= min(second, min(min(finish.key, @agenda.least()), horizon)) {
        if ceiling(min(key, finish.key), point.weight) < horizon {
          plan = Plan { key, partner, others: min(second, horizon) }.or_else(finish)
        }

        cleared = distance.distance_of(min(key, horizon)) / point.weight
        break
      }

      edit absorbed = @clusters[partner]
      sum = sum.plus(@momenta[absorbed.name])
      point = point_of(sum, :anti_kt)
      list.remove(place)
      @now += 1
      absorbed.changed_at = @now
      @outcome.merges.push(Merge {
        kept: min(name, absorbed.name),
        absorbed: max(name, absorbed.name),
      })

      name = min(name, absorbed.name)
      @belts.vacate(partner)
      @agenda.remove(partner)
      setbacks = 0
    }
  }

  @momenta[name] = sum
  @clusters[slot].name = name
  (point, plan)
}

simd fn Search.withdraw(edit self, slot: Slot) {
  hint.no_inline()
  @belts.vacate(slot)
  @agenda.remove(slot)
}

inline fn Search.is_fresh(self, slot: Slot) -> Bool {
  cluster = @clusters[slot]
  cluster.partner != unknown and @clusters[cluster.partner].changed_at <= cluster.planned_at
}

inline fn Search.put_back(edit self, slot: Slot, point: Point, plan: Plan) {
  @belts.store(slot, point)
  @agenda.insert(slot, plan.key)
  edit cluster = @clusters[slot]
  (cluster.planned_at, cluster.partner, cluster.others) = (@now, plan.partner, plan.others)
}

// Returns the best of the steps whose keys are within the limit, unless there's a near tie.
simd fn Search.settle(edit self, limit: Key) -> (Slot, Slot)? {
  hint.no_inline()
  var owners = List<(Slot, Key)>(), steps = List<(Slot, Slot)>()
  while @agenda.least() <= limit {
    slot = @agenda.first()
    owners.push((slot, @agenda.least()))
    @agenda.remove(slot)
    if @clusters[slot].others <= limit {
      for partner in @belts.partners_within(slot, limit) { steps.push((slot, partner)) }
    } else if @is_fresh(slot) {
      partner = @clusters[slot].partner
      steps.push((slot, partner))
    }

    if steps.size > 64 + @clusters.size / 1024 { return none }
  }

  for (slot, key) in owners { @agenda.insert(slot, key) }
  clustering.clear_best(steps, slot => @momenta[@clusters[slot].name], @measure, @radius)
}
