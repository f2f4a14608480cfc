// The pegboard stands on the floor. Its columns are numbered from the left, and its rows are
// lettered from the top, so the first hole is A1.
import ./vector { Vector }

pub const columns = 48
pub const rows = 26

// The distance between holes, in meters. The board has a margin of the same size.
pub const pitch = 0.05
pub const width: F64 = F64(columns + 1) * pitch
pub const height: F64 = F64(rows + 1) * pitch

const letters = "ABCDEFGHIJKLMNOPQRSTUVWXYZ"

pub type Column = Int where 1 <= it <= columns
pub type Row = Int where 1 <= it <= rows

// A bracket's place is a Hole, so it can't be between holes or off the board.
pub data Hole { column: Column, row: Row }

pub fn hole_at(column: Int, row: Int) -> Hole? {
  claim (result is not none) == (1 <= column <= 48 and 1 <= row <= 26)
  claim if result is some(hole) { hole.column == column and hole.row == row }

  Hole { column: try Column.of(column), row: try Row.of(row) }
}

pub fn nearest_hole(point: Vector) -> Hole {
  Hole {
    column: (point.x / pitch).round().to_int_clamped(1, columns),
    row: ((height - point.y) / pitch).round().to_int_clamped(1, rows),
  }
}

pub fn Hole.position(self) -> Vector {
  Vector { x: F64(@column) * pitch, y: F64(rows + 1 - @row) * pitch }
}

pub fn Hole.shifted(self, right: Int, down: Int) -> Hole? { hole_at(@column + right, @row + down) }

pub fn row_letter(row: Row) -> Text { "{Char(letters[row - 1])}" }

pub fn Hole.name(self) -> Text { "{row_letter(@row)}{@column}" }

pub fn hole_named(name: Str) -> Hole? {
  row = try letters.bytes.find(try name.bytes.first())
  hole_at(try name[1..].parse_digits(10), row + 1)
}
