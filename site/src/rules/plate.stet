// The base plate, and its grid of holes. Lengths are in millimeters, measured from the plate's
// bottom left corner, with y pointing up.
import json { Json }

pub const width = 320
pub const height = 240
pub const pitch = 20
pub const columns = width / pitch
pub const rows = height / pitch

pub type X = Int where 0 <= it <= width, "X must be from 0 to 320."
pub type Y = Int where 0 <= it <= height, "Y must be from 0 to 240."
pub data Point is Json { x: X, y: Y }

pub type Column = Int where 0 <= it < columns
pub type Row = Int where 0 <= it < rows
pub data Hole is Json { column: Column, row: Row }

pub fn Hole.center(self) -> Point {
  Point { x: @column * pitch + pitch / 2, y: @row * pitch + pitch / 2 }
}

pub fn column_letter(column: Column) -> Text { "{Char(u8(65 + column))}" }

// The name that's engraved on the plate, such as C4.
pub fn Hole.name(self) -> Text { "{column_letter(@column)}{@row + 1}" }

pub const holes: List<Hole> =
  List.filled_by(columns * rows, i => Hole { column: i % columns, row: i / columns })

expect Hole { column: 2, row: 3 }.name() == "C4"
expect Hole { column: 15, row: 11 }.center() == Point { x: 310, y: 230 }

// The setup sheet tells holes apart by their names.
expect Set.of(holes.map(hole => hole.name())).size == columns * rows
