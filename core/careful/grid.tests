import math { pi, tau }
import random { Rng }
import ../direction { Direction }

fn random_point(edit rng: Rng, id: u32, spread: F64) -> GridPoint {
  direction = Direction { rapidity: spread * rng.float(), azimuth: tau * rng.float() - pi }
  GridPoint { id, ticks: Ticks.of(direction), weight: F32(rng.float()) }
}

fn expect_right_proposal(grid: Grid, points: [GridPoint], from: GridPoint, reach: F64) {
  var neighbors = List<(F32, u32)>(), around = List<u32>()
  for to in points {
    separation = from.ticks.separation_at_least(to.ticks)
    if to.id != from.id and separation <= F32(reach) {
      neighbors.push((separation * min(from.weight, to.weight), to.id))
    }
  }

  neighbors.sort_by(neighbor => neighbor.0)
  proposal = grid.propose(from.id)
  expect proposal.nearest == neighbors.first().map(neighbor => neighbor.1)
  expect proposal.others_at_least
    == (neighbors.get(1).map(neighbor => neighbor.0) else F32.infinity())

  grid.each_around(from.id, id => around.push(id))
  expect neighbors.all(neighbor => around.count(id => id == neighbor.1) == 1)
  expect around.all(id => id != from.id and points.any(point => point.id == id))
}

test "a grid agrees with a search of every point, as points move and leave" (seed: u32) {
  var rng = random.new(seed), points = List<GridPoint>()
  for id in 0..rng.below(120) { points.push(random_point(edit rng, u32(id), 3.0)) }

  reach = 2.0 * rng.float()
  var grid = Grid(points, reach)
  while not points.is_empty() {
    at = rng.below(points.size)
    expect_right_proposal(grid, points, points[at], reach)
    if rng.chance(0.5) {
      grid.remove(points.swap_remove(at).id)
    } else {
      // Crowding the points toward one end fills the tiles there.
      points[at] = random_point(edit rng, points[at].id, -0.5)
      grid.move(points[at])
    }
  }
}
