// Finds a cluster's nearest neighbor with vector code. The distances here are lower bounds in F32,
// so the grid only proposes a neighbor, and says how close any other could be.

import ./ticks { Ticks }
import ./tiling { Tiling }

// How many slots a block has, which is one for each lane of a vector.
const block_size = 8

// The id in a slot that has no cluster.
const vacant = u32.max_value()

// A cluster, as the grid sees it. Two are as distant as their separation times the lesser weight.
pub data GridPoint { id: u32, ticks: Ticks, weight: F32 }

pub data Proposal { nearest: u32?, others_at_least: F32 }

// A vector of slots.
type Block {
  ids: [u32; block_size] = [vacant; block_size],
  rapidities: [i32; block_size] = [0; block_size],
  azimuths: [i32; block_size] = [0; block_size],
  weights: [F32; block_size] = [0.0; block_size],
}

// The tiles' slots are laid end to end through the blocks, so a run of tiles is a run of blocks.
pub type Grid {
  reach: F64,
  tiling: Tiling,
  tile_starts: List<Size>,
  slot_by_id: List<Size>,
  blocks: List<Block>,
}

// Points that are separated by more than `reach` aren't neighbors.
pub fn Grid.new(points: [GridPoint], reach: F64) -> Grid {
  var lowest = i32.max_value(), highest = i32.min_value(), id_limit = 0
  for point in points {
    lowest = min(lowest, point.ticks.rapidity)
    highest = max(highest, point.ticks.rapidity)
    id_limit = max(id_limit, Int(point.id) + 1)
  }

  tiling = Tiling(points.size, lowest, highest, reach)
  tiles = points.map(point => tiling.tile_of(point.ticks))
  var next_slots = tile_starts_for(tiling, tiles)
  var grid = Grid {
    reach,
    tiling,
    tile_starts: next_slots,
    slot_by_id: List.filled(id_limit, 0),
    blocks: List.filled(next_slots[tiling.size()] / block_size, Block {}),
  }

  for at, tile in tiles {
    grid.store(next_slots[tile], points[at])
    next_slots[tile] += 1
  }

  grid
}

// Each tile gets a spare slot, for a merged cluster that lands in neither of its parents' tiles.
// A search reads whole blocks, so no two columns share one, or it could see a point twice.
fn tile_starts_for(tiling: Tiling, tiles: [Int]) -> List<Size> {
  var starts: List<Size> = List.filled(tiling.size() + 1, 0)
  for tile in tiles { starts[tile + 1] += 1 }
  for column in 0..tiling.columns {
    end = (column + 1) * tiling.rows
    for tile in end - tiling.rows..end { starts[tile + 1] += starts[tile] + 1 }
    starts[end] = starts[end].round_up(block_size)
  }

  starts
}

fn Grid.store(edit self, slot: Size, point: GridPoint) {
  @slot_by_id[point.id] = slot
  edit block = @blocks[slot / block_size]
  lane = slot % block_size
  block.ids[lane] = point.id
  block.rapidities[lane] = point.ticks.rapidity
  block.azimuths[lane] = point.ticks.azimuth
  block.weights[lane] = point.weight
}

fn Grid.point_at(self, slot: Size) -> GridPoint {
  @blocks[slot / block_size].point(slot % block_size)
}

inline fn Block.point(self, lane: Size) -> GridPoint {
  ticks = Ticks { rapidity: @rapidities[lane], azimuth: @azimuths[lane] }
  GridPoint { id: @ids[lane], ticks, weight: @weights[lane] }
}

fn Grid.points(self) -> List<GridPoint> {
  List
    .filled_by(@blocks.size * block_size, slot => @point_at(slot))
    .filter(point => point.id != vacant)
}

pub fn Grid.remove(edit self, id: u32) {
  slot = @slot_by_id[id]
  @blocks[slot / block_size].ids[slot % block_size] = vacant
}

// Gives a point that's in the grid a new direction and weight.
pub fn Grid.move(edit self, point: GridPoint) {
  @remove(point.id)
  tile = @tiling.tile_of(point.ticks)
  for slot in @tile_starts[tile]..@tile_starts[tile + 1] {
    if @point_at(slot).id == vacant {
      @store(slot, point)
      return
    }
  }

  // The tile is full, which is rare enough that we can afford to start again.
  self = Grid(@points() + [point], @reach)
}

// Calls `visit` with each of a point's neighbors, and with some points that are out of its reach.
pub fn Grid.each_around(self, id: u32, visit: fn(u32)) {
  @each_block_around(@point_at(@slot_by_id[id]).ticks, block => {
    for other in block.ids {
      if other != vacant and other != id { visit(other) }
    }
  })
}

inline fn Grid.each_block_around(self, ticks: Ticks, visit: fn(Block)) {
  @tiling.each_run_around(ticks, (first, last) => {
    start = @tile_starts[first] / block_size
    end = @tile_starts[last + 1].ceil_div(block_size)
    for block in @blocks[start..end] { visit(block) }
  })
}

pub simd fn Grid.propose(self, id: u32) -> Proposal {
  from = @point_at(@slot_by_id[id])
  reach = F32(@reach)
  var nearest_two = NearestTwo {}
  @each_block_around(from.ticks, block => nearest_two.add(block.ids, block.distances(from, reach)))
  nearest_two.proposal()
}

// A distance is infinite where the slot has no neighbor of the point.
inline fn Block.distances(self, from: GridPoint, reach: F32) -> [F32; block_size] {
  var distances = [F32(0); block_size]
  for k in 0..block_size {
    to = @point(k)
    separation = from.ticks.separation_at_least(to.ticks)
    is_neighbor = (to.id != vacant) & (to.id != from.id) & (separation <= reach)
    distance = separation * lesser(from.weight, to.weight)
    distances[k] = if is_neighbor { distance } else { F32.infinity() }
  }

  distances
}

// The two least distances that each lane has seen, and whose the least was.
type NearestTwo {
  ids: [u32; block_size] = [vacant; block_size],
  least: [F32; block_size] = [F32.infinity(); block_size],
  second: [F32; block_size] = [F32.infinity(); block_size],
}

inline fn NearestTwo.add(edit self, ids: [u32; block_size], distances: [F32; block_size]) {
  for k in 0..block_size {
    @ids[k] = if distances[k] < @least[k] { ids[k] } else { @ids[k] }
    @second[k] = lesser(@second[k], greater(distances[k], @least[k]))
    @least[k] = lesser(distances[k], @least[k])
  }
}

inline fn NearestTwo.proposal(self) -> Proposal {
  overall = @joined(4).joined(2).joined(1)
  nearest = overall.ids[0]
  Proposal {
    nearest: if nearest == vacant { none } else { nearest },
    others_at_least: overall.second[0],
  }
}

// Combines each lane with the one whose number differs from its own in this bit.
inline fn NearestTwo.joined(self, bit: Size) -> NearestTwo {
  var other = self, both = self
  for k in 0..block_size {
    other.ids[k] = @ids[k ^ bit]
    other.least[k] = @least[k ^ bit]
    other.second[k] = @second[k ^ bit]
  }

  both.add(other.ids, other.least)
  for k in 0..block_size { both.second[k] = lesser(both.second[k], other.second[k]) }
  both
}

// Each of these is one instruction, where `min` and `max` also have to handle a NaN.
inline fn lesser(a: F32, b: F32) -> F32 {
  if a < b { a } else { b }
}

inline fn greater(a: F32, b: F32) -> F32 {
  if a > b { a } else { b }
}
