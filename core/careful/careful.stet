// The careful search, which makes every decision in F64 and reports the near ties. It takes over
// when the quick search gives up.
//
// Each cluster has a plan: the best step that it could take when it last looked around. A cluster
// looks around whenever it changes, so the queue always has an entry that's at least as good as any
// step. A plan that has gone stale is only made again if it reaches the front of the queue.

import ../contest { Candidate, Contest, uncertainty }
import ../direction { Direction }
import ../momentum { Momentum }
import ../outcome { Merge, Outcome }
import ../queue { Queue }
import ../steps { Measure, NearTie, Radius, Step }
import ./grid { Grid, GridPoint }
import ./ticks { Ticks }

pub data History { steps: List<Step> = [], near_ties: List<NearTie> = [] }

pub fn History.outcome(self) -> Outcome {
  var outcome = Outcome {}
  for step in @steps {
    match step {
      :merge(kept, absorbed) =>
        outcome.merges.push(Merge { kept: u32(kept), absorbed: u32(absorbed) })
      :finish(name) => outcome.finishes.push(u32(name))
    }
  }

  outcome
}

// Times count the steps that have been taken.
type Cluster { momentum: Momentum, direction: Direction, weight: F64, changed_at: u32 }

fn Cluster.new(momentum: Momentum, measure: Measure, now: u32) -> Cluster {
  weight = measure.weight(momentum)
  Cluster { momentum, direction: Direction(momentum), weight, changed_at: now }
}

fn Cluster.point(self, id: u32) -> GridPoint {
  GridPoint { id, ticks: Ticks.of(@direction), weight: F32(@weight) }
}

// A cluster that's its own partner plans to finish. The rival is a partner that's nearly as good.
type CarefulPlan { partner: u32, rival: u32?, at_most: F64, made_at: u32 }

fn step_between(id: u32, partner: u32) -> Step {
  if id == partner { :finish(id) } else { :merge(min(id, partner), max(id, partner)) }
}

type CarefulSearch {
  measure: Measure,
  radius: Radius,
  clusters: List<Cluster>,
  plans: List<CarefulPlan>,
  grid: Grid,
  queue: Queue,
  now: u32 = 0,
}

// Every particle must have a rapidity, and no sum of them may overflow.
pub fn history(particles: [Momentum], measure: Measure, radius: Radius) -> History {
  var search = CarefulSearch(particles, measure, radius), taken = History {}

  // Each step leaves one cluster fewer.
  for _ in 0..particles.size {
    (chosen, runner_up) = search.choose()
    if runner_up is some(rival) { taken.near_ties.push(NearTie { chosen, rival }) }
    search.apply(chosen)
    taken.steps.push(chosen)
  }

  taken
}

fn CarefulSearch.new(particles: [Momentum], measure: Measure, radius: Radius) -> CarefulSearch {
  clusters = particles.map(particle => Cluster(particle, measure, 0))
  reach = radius + 3.0 * uncertainty  // A pair just past the radius can still be in a near tie.
  grid = Grid(List.filled_by(clusters.size, id => clusters[id].point(u32(id))), reach)
  plans =
    List.filled(particles.size, CarefulPlan { partner: 0, rival: none, at_most: 0.0, made_at: 0 })
  var search = CarefulSearch {
    measure,
    radius,
    clusters,
    plans,
    grid,
    queue: Queue(particles.size),
  }

  for id in 0..particles.size { search.replan(u32(id)) }
  search
}

// Returns the best step, and its rival if there's a near tie.
fn CarefulSearch.choose(edit self) -> (Step, Step?) {
  id = @first_fresh_within(F64.infinity()) else panic("every active cluster is in the queue")
  chosen = step_between(id, @plans[id].partner)
  rival = @take_rival(id, chosen)
  if chosen is :finish(_) and rival is some(:finish(_)) {
    // Two jets can finish in either order, with the same result. But the other one may hide a
    // merge that's behind it in the queue. Looking around finds any that involves this cluster,
    // and the rest will be rivals of the next step too.
    @replan(id)
    return (chosen, @planned_rival(id))
  }

  (chosen, rival)
}

// Takes the plans for the chosen step off the queue, and returns a different step that's as good,
// within the uncertainty. Both clusters of a merge may have planned it.
fn CarefulSearch.take_rival(edit self, first: u32, chosen: Step) -> Step? {
  limit = @plans[first].at_most
  var id = first
  loop {
    if @planned_rival(id) is some(rival) { return rival }
    @queue.remove(id)
    id = try @first_fresh_within(limit)
    next = step_between(id, @plans[id].partner)
    if next != chosen { return next }
  }
}

fn CarefulSearch.planned_rival(self, id: u32) -> Step? { step_between(id, try @plans[id].rival) }

// Returns the cluster with the best plan, unless that plan's distance is above the limit.
fn CarefulSearch.first_fresh_within(edit self, limit: F64) -> u32? {
  loop {
    id = try @queue.first_within(limit)
    if @is_fresh(@plans[id]) { return id }
    @replan(id)
  }
}

fn CarefulSearch.is_fresh(self, plan: CarefulPlan) -> Bool {
  if plan.rival is some(rival) and @clusters[rival].changed_at > plan.made_at { return false }
  @clusters[plan.partner].changed_at <= plan.made_at
}

fn CarefulSearch.apply(edit self, step: Step) {
  @now += 1
  match step {
    :finish(id) => @retire(u32(id))
    :merge(kept, absorbed) => {
      @retire(u32(absorbed))
      sum = @clusters[kept].momentum.plus(@clusters[absorbed].momentum)
      @clusters[kept] = Cluster(sum, @measure, @now)
      @grid.move(@clusters[kept].point(u32(kept)))
      @replan(u32(kept))
    }
  }
}

fn CarefulSearch.retire(edit self, id: u32) {
  @clusters[id].changed_at = @now
  @grid.remove(id)
  @queue.remove(id)
}

// The grid proposes a partner, but every decision is made in F64. If the grid can't rule the other
// neighbors out, they're all measured.
fn CarefulSearch.replan(edit self, id: u32) {
  proposal = @grid.propose(id)
  var contest = Contest { best: @candidate(id, id) }
  if proposal.nearest is some(nearest) { contest.enter(@candidate(id, nearest)) }
  if F64(proposal.others_at_least) <= contest.best.at_most {
    @grid.each_around(id, other => {
      if other != proposal.nearest { contest.enter(@candidate(id, other)) }
    })
  }

  Candidate { partner, at_least, at_most } = contest.best
  @plans[id] = CarefulPlan { partner, rival: contest.rival(), at_most, made_at: @now }
  @queue.put(id, at_least)
}

fn CarefulSearch.candidate(self, id: u32, partner: u32) -> Candidate {
  own = @clusters[id]
  other = @clusters[partner]
  separation = if partner == id { @radius } else { own.direction.separation(other.direction) }
  Candidate(partner, separation, min(own.weight, other.weight))
}
