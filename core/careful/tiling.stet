// Cuts the cylinder of directions into tiles, so that all that's within reach of a direction is in
// its own tile or one that touches it. A column of tiles runs along the beam.

import math { tau }
import ../direction { full_turn }
import ./ticks { Ticks, azimuth_tick, rapidity_tick }

// With this few clusters, it's quickest to put them in one tile and compare all pairs.
const one_tile_limit = 64

// Tiles are made wider than the reach if they'd otherwise hold fewer clusters than this on average.
const least_occupancy = 2.0

pub type Tiling {
  pub readonly columns: Int,
  pub readonly rows: Int,
  lowest_rapidity: i32,
  row_height: u32,
} where 1 <= columns < 1 << 31 and rows >= 1 and row_height >= 1

// A tiling for `count` clusters, whose rapidities in ticks run from `lowest` to `highest`.
pub fn Tiling.new(count: Size, lowest: i32, highest: i32, reach: F64) -> Tiling {
  claim if lowest <= highest and 0.0 < reach <= 100.0 { result.is_as_wide_as(reach) }

  if count <= one_tile_limit {
    return Tiling { columns: 1, rows: 1, lowest_rapidity: lowest, row_height: 1 }
  }

  span = Int(highest) - lowest
  share = tau * least_occupancy / F64(count)
  side = max(reach, max(share, (share * F64(span) * rapidity_tick).sqrt()))
  columns = full_turn / Int(whole_ticks(side / azimuth_tick))
  row_height = whole_ticks(side / rapidity_tick)
  prove if span >= 0 { 0.0 <= share * F64(span) * rapidity_tick <= 200.0 }
  proof rounding_up_keeps_the_reach(reach, side)
  Tiling {
    columns: if columns > 3 { columns } else { 1 },  // Any three columns all touch each other.
    rows: span / row_height + 1,
    lowest_rapidity: lowest,
    row_height,
  }
}

// Each tile is at least this long and this wide, unless it has no edge that way.
spec fn Tiling.is_as_wide_as(self, reach: F64) -> Bool {
  (@rows == 1 or covers(@row_height, reach / rapidity_tick))
    and (@columns == 1 or covers(full_turn / @columns, reach / azimuth_tick))
}

spec fn covers(side: Int, ticks: F64) -> Bool {
  side >= u32.max_value() or (side >= 0 and F64(side) >= ticks)
}

proof fn rounding_up_keeps_the_reach(reach: F64, side: F64) {
  claim if 0.0 < reach <= side <= 100.0 {
    covers(whole_ticks(side / rapidity_tick), reach / rapidity_tick)
      and covers(whole_ticks(side / azimuth_tick), reach / azimuth_tick)
  }
}

// Rounds a tile's side up. No two directions are further apart than the largest u32.
fn whole_ticks(side: F64) -> u32 {
  claim result >= 1 and (result == u32.max_value() or not (F64(result) < side))

  u32(side.ceil().to_int_clamped(1, u32.max_value()))
}

pub fn Tiling.size(self) -> Int { @columns * @rows }

// Tiles are numbered along each column in turn.
pub fn Tiling.tile_of(self, ticks: Ticks) -> Int {
  @column_of(ticks.azimuth) * @rows + @row_of(ticks.rapidity)
}

fn Tiling.column_of(self, azimuth: i32) -> Int {
  claim 0 <= result < @columns

  (Int(azimuth) + full_turn / 2) * @columns / full_turn
}

// The first and last rows have no outer edge, since rounding can put a merged cluster just outside
// the range of its particles.
fn Tiling.row_of(self, rapidity: i32) -> Int {
  claim 0 <= result < @rows

  min(Int(u32(max(Int(rapidity) - @lowest_rapidity, 0)) / @row_height), @rows - 1)
}

// Calls `visit` with the first and last tile of each run that's around a direction.
pub inline fn Tiling.each_run_around(self, ticks: Ticks, visit: fn(Int, Int)) {
  row = @row_of(ticks.rapidity)
  first_row = max(row - 1, 0)
  last_row = min(row + 1, @rows - 1)
  var column = @column_before(@column_of(ticks.azimuth))
  for _ in 0..min(@columns, 3) {
    visit(column * @rows + first_row, column * @rows + last_row)
    column = @column_after(column)
  }
}

fn Tiling.column_before(self, column: Int) -> Int {
  if column == 0 { @columns - 1 } else { column - 1 }
}

fn Tiling.column_after(self, column: Int) -> Int {
  if column == @columns - 1 { 0 } else { column + 1 }
}

// Two azimuths that are within a column's width, either way around the beam, are in columns that
// touch.
pub proof fn close_azimuths_have_touching_columns(tiling: Tiling, a: i32, b: i32) {
  spec one_way = (Int(a) - b).abs()
  spec own = tiling.column_of(a)
  spec other = tiling.column_of(b)

  require min(one_way, full_turn - one_way) * tiling.columns <= full_turn

  claim other == own or other == tiling.column_before(own) or other == tiling.column_after(own)
}

// Counts the runs around one direction that have the tile of another. It's here for its claim: a
// search meets a direction that's within a tile's side once, also across ±π.
pub fn Tiling.times_met(self, from: Ticks, to: Ticks) -> Int {
  spec one_way = (Int(from.azimuth) - to.azimuth).abs()
  spec is_close_around = @columns == 1 or min(one_way, full_turn - one_way) <= full_turn / @columns
  spec is_close_along = @rows == 1 or (Int(from.rapidity) - to.rapidity).abs() <= @row_height

  claim if is_close_around and is_close_along { result == 1 }

  spec own = @column_of(from.azimuth)
  spec other = @column_of(to.azimuth)
  prove if is_close_around {
    other == own or other == @column_before(own) or other == @column_after(own)
  } by {
    close_azimuths_have_touching_columns(self, from.azimuth, to.azimuth)
  }

  prove if is_close_along { (@row_of(from.rapidity) - @row_of(to.rapidity)).abs() <= 1 }

  tile = @tile_of(to)
  var count = 0
  @each_run_around(from, (first, last) => { count += Int(first <= tile <= last) })
  count
}
