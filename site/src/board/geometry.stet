// Where things are in the drawing of the beach.
import ../rules/grid { Cell, column, row }

pub const board_width = 820.0
pub const board_height = 656.0

pub data Point { x: F64, y: F64 }

pub fn center(cell: Cell) -> Point {
  Point { x: F64(60 + 50 * column(cell)), y: F64(67 + 87 * row(cell)) }
}

pub fn Point.pair(self) -> Text { "{@x.to_fixed(1)} {@y.to_fixed(1)}" }

pub fn Point.translate(self) -> Text { "translate({@pair()})" }
