// Finds which cluster would gather each probe, by going over the merges that the search made.
//
// A vanishingly soft particle is heavier than any cluster and changes none, so it has no effect on
// the steps. It's gathered just before the first step that's more distant than it is from some
// cluster, and by the cluster that it's least distant from. A jet's final axis doesn't decide that,
// since a cluster can gather a probe and then move away.
//
// So each cluster, as it appears, bids for the probes that it's close enough to gather before it's
// merged. A bid is a distance, and wins if it's still the lowest when a step passes it.
//
// Finishing a jet makes no new cluster, and is no more distant than the next merge. So it wins no
// bid that wouldn't win anyway, and the merges are all that's needed.

import bitset { BitSet }
import ../direction { Direction }
import ../momentum { Momentum }
import ../outcome { Merge }
import ../queue { Queue }
import ../steps { Measure, Radius }
import ./band { Band }

// For each probe, a particle of the jet that gathers it, if any does. The merges must be those of
// these particles by the anti-kT measure.
pub fn gatherers(particles: [Momentum], merges: [Merge], radius: Radius, band: Band) -> List<u32?> {
  (clusters, distances) = retraced(particles, merges, radius)
  var auction = Auction(band)
  for cluster in clusters[..particles.size] { auction.take_bids(cluster) }
  for at, distance in distances {
    auction.close_bids_up_to(distance)
    auction.take_bids(clusters[particles.size + at])
  }

  take auction.bidders
}

// A particle, or the result of one merge. It can gather the probes that are less distant than
// `highest_bid`, which is the most distant step that's taken while it lasts.
type Cluster { name: u32, direction: Direction, weight: F64, highest_bid: F64 }

// Until it's merged, it's taken to finish as a jet.
fn Cluster.new(name: u32, momentum: Momentum, radius: Radius) -> Cluster {
  weight = Measure.anti_kt.weight(momentum)
  Cluster { name, direction: Direction(momentum), weight, highest_bid: radius * weight }
}

// Returns the particles' clusters followed by each merge's, and each merge's distance.
fn retraced(particles: [Momentum], merges: [Merge], radius: Radius) -> (List<Cluster>, List<F64>) {
  var clusters = List.filled_by(particles.size, at => Cluster(u32(at), particles[at], radius))
  var momenta = copy particles, latest = List.filled_by(particles.size, at => at)
  var distances = List<F64>()

  // The merges that are more distant than all those since. Distances don't always rise, as a merge
  // can leave its cluster closer to another.
  var peaks = List<Int>()
  for at, merge in merges {
    (a, b) = (latest[merge.kept], latest[merge.absorbed])
    separation = clusters[a].direction.separation(clusters[b].direction)
    distance = separation * min(clusters[a].weight, clusters[b].weight)
    distances.push(distance)
    while peaks.last() is some(peak) and distances[peak] <= distance { _ = peaks.pop() }
    peaks.push(at)
    for merged in [a, b] {
      made_by = merged - particles.size  // This is negative for a particle.
      clusters[merged].highest_bid =
        distances[peaks[peaks.partition_point(peak => peak <= made_by)]]
    }

    momenta[merge.kept] = momenta[merge.kept].plus(momenta[merge.absorbed])
    latest[merge.kept] = clusters.size
    clusters.push(Cluster(merge.kept, momenta[merge.kept], radius))
  }

  (clusters, distances)
}

// Each probe's lowest bid and its bidder. A probe is open until a bid wins it, and is in the queue
// while it's open and has a bid.
type Auction { band: Band, bids: List<F64>, bidders: List<u32?>, open: BitSet, queue: Queue }

fn Auction.new(band: Band) -> Auction {
  count = band.probe_count()
  Auction {
    band,
    bids: List.filled(count, F64.infinity()),
    bidders: List.filled(count, none),
    open: BitSet().complement(count),
    queue: Queue(count),
  }
}

fn Auction.take_bids(edit self, cluster: Cluster) {
  @band.each_run_around(cluster.direction, cluster.highest_bid / cluster.weight, (start, end) => {
    @open.each_in(start, end, probe => {
      bid = cluster.direction.separation(@band.direction_of(probe)) * cluster.weight
      if bid < min(cluster.highest_bid, @bids[probe]) {
        (@bids[probe], @bidders[probe]) = (bid, cluster.name)
        @queue.put(u32(probe), bid)
      }
    })
  })
}

fn Auction.close_bids_up_to(edit self, distance: F64) {
  while @queue.first_within(distance) is some(probe) {
    @open.remove(probe)
    @queue.remove(probe)
  }
}
