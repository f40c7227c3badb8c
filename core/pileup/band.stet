// The part of the cylinder of directions that's within a rapidity limit, cut into equal cells.
// Each cell is cut into equal patches, with a probe at the centre of each.

import math { pi, tau }
import ../direction { Direction }

pub type RapidityLimit = F64 where 0.5 <= it <= 10.0

// Probes are numbered like cells, across the whole band.
pub type Probe = Size

const cell_columns = 12
const patches_per_side = 10
const probe_columns = cell_columns * patches_per_side
const patch_width = tau / F64(probe_columns)

// A row goes around the beam. Cells are numbered along each row in turn, from azimuth -π.
pub type Band { limit: RapidityLimit, cell_rows: Size }

pub fn Band.new(limit: RapidityLimit) -> Band {
  Band { limit, cell_rows: (4.0 * limit).ceil().to_int() else panic("a limit is finite") }
}

pub fn Band.cell_count(self) -> Size { @cell_rows * cell_columns }
pub fn Band.cell_area(self) -> F64 { 2.0 * @limit * tau / F64(@cell_count()) }

// The direction must be within the limit. The last row and column include their far edges, since
// an azimuth can be π, and a rapidity just below the limit can round up to it.
pub fn Band.cell_of(self, direction: Direction) -> Size {
  along = (direction.rapidity + @limit) / (2.0 * @limit) * F64(@cell_rows)
  around = (direction.azimuth + pi) / tau * F64(cell_columns)
  row = along.floor().to_int_clamped(0, @cell_rows - 1)
  row * cell_columns + around.floor().to_int_clamped(0, cell_columns - 1)
}

fn Band.probe_rows(self) -> Size { @cell_rows * patches_per_side }
fn Band.patch_height(self) -> F64 { 2.0 * @limit / F64(@probe_rows()) }

pub fn Band.probe_count(self) -> Size { @probe_rows() * probe_columns }
pub fn Band.patch_area(self) -> F64 { @patch_height() * patch_width }

pub fn Band.direction_of(self, probe: Probe) -> Direction {
  Direction {
    rapidity: centre(probe / probe_columns, @probe_rows(), @patch_height()),
    azimuth: centre(probe % probe_columns, probe_columns, patch_width),
  }
}

// The centre of one of `count` patches in a line, whose middle is at 0.
inline fn centre(at: Int, count: Int, side: F64) -> F64 { (F64(at - count / 2) + 0.5) * side }

// The inverse of `centre`, with a fraction for a place between two centres.
inline fn place_of(coordinate: F64, count: Int, side: F64) -> F64 {
  coordinate / side + F64(count / 2) - 0.5
}

// Calls `visit` with the start and end of each run of probes that are within `reach` of a
// direction.
pub inline fn Band.each_run_around(self, from: Direction, reach: F64, visit: fn(Probe, Probe)) {
  (rows, height) = (@probe_rows(), @patch_height())
  first_row = place_of(from.rapidity - reach, rows, height).ceil().to_int_clamped(0, rows)
  last_row = place_of(from.rapidity + reach, rows, height).floor().to_int_clamped(-1, rows - 1)
  middle = place_of(from.azimuth, probe_columns, patch_width)
  for row in first_row..=last_row {
    along = centre(row, rows, height) - from.rapidity
    half = min(max(reach * reach - along * along, 0.0).sqrt(), tau) / patch_width
    first = (middle - half).ceil().to_int() else panic("an azimuth is finite")
    last = (middle + half).floor().to_int() else panic("an azimuth is finite")

    // The columns can run past the end of the row, and then wrap around.
    start = first.floor_mod(probe_columns)
    end = start + min(last - first + 1, probe_columns)
    origin = row * probe_columns
    visit(origin + start, origin + min(end, probe_columns))
    if end > probe_columns { visit(origin, origin + end - probe_columns) }
  }
}
