// The part of the cylinder of directions that's within a rapidity limit, cut into equal cells.

import math { pi, tau }
import ./direction { Direction }

pub type RapidityLimit = F64 where 0.5 <= it <= 10.0

const cell_columns = 12

// A row goes around the beam. Cells are numbered along each row in turn, from azimuth -π.
pub type Band { limit: RapidityLimit, cell_rows: Size }

pub fn Band.new(limit: RapidityLimit) -> Band {
  Band { limit, cell_rows: (4.0 * limit).ceil().to_int() else panic("a limit is finite") }
}

pub fn Band.cell_count(self) -> Size { @cell_rows * cell_columns }
pub fn Band.cell_area(self) -> F64 { 2.0 * @limit * tau / F64(@cell_count()) }

// The direction must be within the limit. The last row and column include their far edges, since
// an azimuth can be π, and a rapidity just below the limit can round up to it.
pub fn Band.cell_of(self, direction: Direction) -> Size {
  along = (direction.rapidity + @limit) / (2.0 * @limit) * F64(@cell_rows)
  around = (direction.azimuth + pi) / tau * F64(cell_columns)
  row = along.floor().to_int_clamped(0, @cell_rows - 1)
  row * cell_columns + around.floor().to_int_clamped(0, cell_columns - 1)
}
