// Repeatedly merges the closest pair of clusters, or finishes one as a jet.
//
// Two clusters are as distant as their separation times the lesser of their weights, and a cluster
// is as distant from the beam as the radius times its weight. Those are the square roots of the
// textbook's distances, times the radius, so they sort the same way.
//
// Each cluster has a plan: the best step that it could take when it last looked around. A cluster
// looks around whenever it changes, so the queue always has an entry that's at least as good as any
// step. A plan that has gone stale is only made again if it reaches the front of the queue.

import ./direction { Direction }
import ./grid { Grid, Point }
import ./momentum { Momentum }
import ./queue { Queue }

pub type Measure = anti_kt | kt
pub type Radius = F64 where it > 0.0 and it.is_finite()

// A cluster is named by the lowest index of its particles, and a merge has the lower name first.
pub type Step = merge(Size, Size) | finish(Size)

// A step that was taken, and another that rounding could have put first.
pub data NearTie { chosen: Step, rival: Step }

pub data History { steps: List<Step> = [], near_ties: List<NearTie> = [] }

// How far a separation, or the radius, is taken to be uncertain. The rounding of F64 comes to less
// than a tenth of this, even between the two ends of the beam.
const uncertainty = 1e-12

// Any transverse momentum but 0 is at least 1. This stands in for 0, to keep every weight finite.
const least_pt = 1e-6

pub fn Measure.weight(self, momentum: Momentum) -> F64 {
  pt = max(momentum.pt(), least_pt)
  match self {
    :anti_kt => 1.0 / pt
    :kt => pt
  }
}

// Times count the steps that have been taken.
type Cluster { momentum: Momentum, direction: Direction, weight: F64, changed_at: u32 }

fn Cluster.new(momentum: Momentum, measure: Measure, now: u32) -> Cluster {
  weight = measure.weight(momentum)
  Cluster { momentum, direction: Direction(momentum), weight, changed_at: now }
}

fn Cluster.point(self, id: u32) -> Point {
  Point { id, ticks: @direction.ticks(), weight: F32(@weight) }
}

// A cluster that's its own partner plans to finish. The rival is a partner that's nearly as good.
type Plan { partner: u32, rival: u32?, at_most: F64, made_at: u32 }

fn step_between(id: u32, partner: u32) -> Step {
  if id == partner { :finish(id) } else { :merge(min(id, partner), max(id, partner)) }
}

type Clustering {
  measure: Measure,
  radius: Radius,
  clusters: List<Cluster>,
  plans: List<Plan>,
  grid: Grid,
  queue: Queue,
  now: u32 = 0,
}

// Every particle must have a rapidity, and no sum of them may overflow.
pub fn history(particles: [Momentum], measure: Measure, radius: Radius) -> History {
  var clustering = Clustering(particles, measure, radius), taken = History {}

  // Each step leaves one cluster fewer.
  for _ in 0..particles.size {
    (chosen, runner_up) = clustering.choose()
    if runner_up is some(rival) { taken.near_ties.push(NearTie { chosen, rival }) }
    clustering.apply(chosen)
    taken.steps.push(chosen)
  }

  taken
}

fn Clustering.new(particles: [Momentum], measure: Measure, radius: Radius) -> Clustering {
  clusters = particles.map(particle => Cluster(particle, measure, 0))
  reach = radius + 3.0 * uncertainty  // A pair just past the radius can still be in a near tie.
  grid = Grid(List.filled_by(clusters.size, id => clusters[id].point(u32(id))), reach)
  plans = List.filled(particles.size, Plan { partner: 0, rival: none, at_most: 0.0, made_at: 0 })
  var clustering = Clustering {
    measure,
    radius,
    clusters,
    plans,
    grid,
    queue: Queue(particles.size),
  }

  for id in 0..particles.size { clustering.replan(u32(id)) }
  clustering
}

// Returns the best step, and its rival if there's a near tie.
fn Clustering.choose(edit self) -> (Step, Step?) {
  id = @first_fresh_within(F64.infinity()) else panic("every active cluster is in the queue")
  chosen = step_between(id, @plans[id].partner)
  rival = @take_rival(id, chosen)
  if chosen is :finish(_) and rival is some(:finish(_)) {
    // Two jets can finish in either order, with the same result. But the other one may hide a
    // merge that's behind it in the queue. Looking around finds any that involves this cluster,
    // and the rest will be rivals of the next step too.
    @replan(id)
    return (chosen, @planned_rival(id))
  }

  (chosen, rival)
}

// Takes the plans for the chosen step off the queue, and returns a different step that's as good,
// within the uncertainty. Both clusters of a merge may have planned it.
fn Clustering.take_rival(edit self, first: u32, chosen: Step) -> Step? {
  limit = @plans[first].at_most
  var id = first
  loop {
    if @planned_rival(id) is some(rival) { return rival }
    @queue.remove(id)
    id = try @first_fresh_within(limit)
    next = step_between(id, @plans[id].partner)
    if next != chosen { return next }
  }
}

fn Clustering.planned_rival(self, id: u32) -> Step? { step_between(id, try @plans[id].rival) }

// Returns the cluster with the best plan, unless that plan's distance is above the limit.
fn Clustering.first_fresh_within(edit self, limit: F64) -> u32? {
  loop {
    id = try @queue.first_within(limit)
    if @is_fresh(@plans[id]) { return id }
    @replan(id)
  }
}

fn Clustering.is_fresh(self, plan: Plan) -> Bool {
  if plan.rival is some(rival) and @clusters[rival].changed_at > plan.made_at { return false }
  @clusters[plan.partner].changed_at <= plan.made_at
}

fn Clustering.apply(edit self, step: Step) {
  @now += 1
  match step {
    :finish(id) => @retire(u32(id))
    :merge(kept, absorbed) => {
      @retire(u32(absorbed))
      sum = @clusters[kept].momentum.plus(@clusters[absorbed].momentum)
      @clusters[kept] = Cluster(sum, @measure, @now)
      @grid.move(@clusters[kept].point(u32(kept)))
      @replan(u32(kept))
    }
  }
}

fn Clustering.retire(edit self, id: u32) {
  @clusters[id].changed_at = @now
  @grid.remove(id)
  @queue.remove(id)
}

// The grid proposes a partner, but every decision is made in F64. If the grid can't rule the other
// neighbors out, they're all measured.
fn Clustering.replan(edit self, id: u32) {
  proposal = @grid.propose(id)
  var contest = Contest { best: @candidate(id, id) }
  if proposal.nearest is some(nearest) { contest.enter(@candidate(id, nearest)) }
  if F64(proposal.others_at_least) <= contest.best.at_most {
    @grid.each_around(id, other => {
      if other != proposal.nearest { contest.enter(@candidate(id, other)) }
    })
  }

  @plans[id] = contest.plan(@now)
  @queue.put(id, contest.best.at_least)
}

// A partner, and the range that its distance is in.
type Candidate { partner: u32, at_least: F64, at_most: F64 }

fn Clustering.candidate(self, id: u32, partner: u32) -> Candidate {
  own = @clusters[id]
  other = @clusters[partner]
  separation = if partner == id { @radius } else { own.direction.separation(other.direction) }
  Candidate(partner, separation, min(own.weight, other.weight))
}

fn Candidate.new(partner: u32, separation: F64, weight: F64) -> Candidate {
  Candidate {
    partner,
    at_least: max(separation - uncertainty, 0.0) * weight,
    at_most: (separation + uncertainty) * weight,
  }
}

// The best of the steps between these pairs of clusters, unless it's in a near tie with another.
pub fn clear_best(
  pairs: [(u32, u32)],
  momentum_of: fn(u32) -> Momentum,
  measure: Measure,
  radius: Radius,
) -> (u32, u32)? {
  var steps = pairs.map(((a, b)) => (min(a, b), max(a, b))).sorted()
  steps.dedup()
  if steps.size == 1 { return steps[0] }

  candidates = List.filled_by(steps.size, at => {
    (a, b) = steps[at]
    (own, other) = (Cluster(momentum_of(a), measure, 0), Cluster(momentum_of(b), measure, 0))
    separation = if a == b { radius } else { own.direction.separation(other.direction) }
    Candidate(u32(at), separation, min(own.weight, other.weight))
  })

  steps[try clear_winner(candidates)]
}

// The partner of a candidate that's certainly better than all the others. With no candidates
// there's none, so a quick search whose bounds have let it down gives up, and the careful one takes
// over.
fn clear_winner(candidates: [Candidate]) -> u32? {
  spec are_ranges = every each in candidates {
    0.0 <= each.at_least <= each.at_most < F64.infinity()
  }

  claim never panics
  claim if are_ranges {
    match result {
      some(partner) => any at, each in candidates {
        each.partner == partner and is_clear(candidates, at)
      }
      none => every at in 0..candidates.size { not is_clear(candidates, at) }
    }
  }

  var contest = Contest { best: try candidates.first() }
  spec var best_at = 0
  for at in 1..candidates.size {
    invariant 0 <= best_at < at and identical(contest.best, candidates[best_at])
    invariant if are_ranges { contest.has_the_second(candidates[..at], best_at) }

    spec best_at = if candidates[at].at_least < contest.best.at_least { at } else { best_at }
    contest.enter(candidates[at])
  }

  plan = contest.plan(0)
  if plan.rival is none { plan.partner } else { none }
}

spec fn is_clear(candidates: [Candidate], at: Int) -> Bool {
  0 <= at < candidates.size
    and every other, each in candidates { other == at or candidates[at].at_most < each.at_least }
}

spec fn Contest.has_the_second(self, entered: [Candidate], best_at: Int) -> Bool {
  second = @second else return entered.size == 1
  @best.at_least <= second.at_least
    and (any at, each in entered { at != best_at and identical(each, second) })
    and every at, each in entered { at == best_at or second.at_least <= each.at_least }
}

type Contest { best: Candidate, second: Candidate? = none }

fn Contest.enter(edit self, candidate: Candidate) {
  if candidate.at_least < @best.at_least {
    @second = replace(edit @best, candidate)
  } else if candidate.at_least < (@second?.at_least else F64.infinity()) {
    @second = candidate
  }
}

fn Contest.plan(self, now: u32) -> Plan {
  rival = if @second is some(second) and second.at_least <= @best.at_most {
    some(second.partner)
  } else {
    none
  }

  Plan { partner: @best.partner, rival, at_most: @best.at_most, made_at: now }
}
