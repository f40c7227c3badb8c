// Repeatedly merges the closest pair of clusters, or finishes one as a jet.
//
// Two clusters are as distant as their separation times the lesser of their weights, and a cluster
// is as distant from the beam as the radius times its weight. Those are the square roots of the
// textbook's distances, times the radius, so they sort the same way.
//
// Each cluster has a plan: the best step that it could take when it last looked around. A cluster
// looks around whenever it changes, so the queue always has an entry that's at least as good as any
// step. A plan that has gone stale is only made again if it reaches the front of the queue.

import ./direction { Direction }
import ./grid { Grid, Point }
import ./momentum { Momentum }
import ./queue { Queue }

pub type Measure = anti_kt | kt
pub type Radius = F64 where it > 0.0 and it.is_finite()

// A cluster is named by the lowest index of its particles, and a merge has the lower name first.
pub type Step = merge(Size, Size) | finish(Size)

// Any transverse momentum but 0 is at least 1. This stands in for 0, to keep every weight finite.
const least_pt = 1e-6

fn Measure.weight(self, momentum: Momentum) -> F64 {
  pt = max(momentum.pt(), least_pt)
  match self {
    :anti_kt => 1.0 / pt
    :kt => pt
  }
}

// Times count the steps that have been taken.
type Cluster { momentum: Momentum, direction: Direction, weight: F64, changed_at: u32 }

fn Cluster.new(momentum: Momentum, measure: Measure, now: u32) -> Cluster {
  weight = measure.weight(momentum)
  Cluster { momentum, direction: Direction(momentum), weight, changed_at: now }
}

fn Cluster.point(self, id: u32) -> Point {
  Point { id, ticks: @direction.ticks(), weight: F32(@weight) }
}

// A cluster that's its own partner plans to finish.
type Plan { partner: u32, made_at: u32 }

fn step_between(id: u32, partner: u32) -> Step {
  if id == partner { :finish(id) } else { :merge(min(id, partner), max(id, partner)) }
}

type Clustering {
  measure: Measure,
  radius: Radius,
  clusters: List<Cluster>,
  plans: List<Plan>,
  grid: Grid,
  queue: Queue,
  now: u32 = 0,
}

// Every particle must have a rapidity, and no sum of them may overflow.
pub fn history(particles: [Momentum], measure: Measure, radius: Radius) -> List<Step> {
  var clustering = Clustering(particles, measure, radius), steps = List<Step>()

  // Each step leaves one cluster fewer.
  for _ in 0..particles.size {
    step = clustering.choose()
    clustering.apply(step)
    steps.push(step)
  }

  steps
}

fn Clustering.new(particles: [Momentum], measure: Measure, radius: Radius) -> Clustering {
  clusters = particles.map(particle => Cluster(particle, measure, 0))
  grid = Grid(List.filled_by(clusters.size, id => clusters[id].point(u32(id))), radius)
  plans = List.filled(particles.size, Plan { partner: 0, made_at: 0 })
  var clustering = Clustering {
    measure,
    radius,
    clusters,
    plans,
    grid,
    queue: Queue(particles.size),
  }

  for id in 0..particles.size { clustering.replan(u32(id)) }
  clustering
}

fn Clustering.choose(edit self) -> Step {
  id = @first_fresh_within(F64.infinity()) else panic("every active cluster is in the queue")
  step_between(id, @plans[id].partner)
}

// Returns the cluster with the best plan, unless that plan's distance is above the limit.
fn Clustering.first_fresh_within(edit self, limit: F64) -> u32? {
  loop {
    id = try @queue.first_within(limit)
    if @is_fresh(@plans[id]) { return id }
    @replan(id)
  }
}

fn Clustering.is_fresh(self, plan: Plan) -> Bool {
  @clusters[plan.partner].changed_at <= plan.made_at
}

fn Clustering.apply(edit self, step: Step) {
  @now += 1
  match step {
    :finish(id) => @retire(u32(id))
    :merge(kept, absorbed) => {
      @retire(u32(absorbed))
      sum = @clusters[kept].momentum.plus(@clusters[absorbed].momentum)
      @clusters[kept] = Cluster(sum, @measure, @now)
      @grid.move(@clusters[kept].point(u32(kept)))
      @replan(u32(kept))
    }
  }
}

fn Clustering.retire(edit self, id: u32) {
  @clusters[id].changed_at = @now
  @grid.remove(id)
  @queue.remove(id)
}

// The grid proposes a partner, but every decision is made in F64. If the grid can't rule the other
// neighbors out, they're all measured.
fn Clustering.replan(edit self, id: u32) {
  proposal = @grid.propose(id)
  var best = @candidate(id, id)
  if proposal.nearest is some(nearest) { best = better(best, @candidate(id, nearest)) }
  if F64(proposal.others_at_least) <= best.distance {
    @grid.each_around(id, other => { best = better(best, @candidate(id, other)) })
  }

  @plans[id] = Plan { partner: best.partner, made_at: @now }
  @queue.put(id, best.distance)
}

type Candidate { partner: u32, distance: F64 }

fn Clustering.candidate(self, id: u32, partner: u32) -> Candidate {
  own = @clusters[id]
  other = @clusters[partner]
  separation = if partner == id { @radius } else { own.direction.separation(other.direction) }
  Candidate { partner, distance: separation * min(own.weight, other.weight) }
}

fn better(a: Candidate, b: Candidate) -> Candidate {
  if b.distance < a.distance { b } else { a }
}
