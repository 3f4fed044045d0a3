// Where things are in the drawing of the beach.
import ../rules/beach { Beach }
import ../rules/grid { Cell, column, row }
import ../rules/walking { walks_from }

pub const board_width = 820.0
pub const board_height = 656.0

pub data Point { x: F64, y: F64 }

pub fn center(cell: Cell) -> Point {
  Point { x: F64(60 + 50 * column(cell)), y: F64(67 + 87 * row(cell)) }
}

pub fn Point.pair(self) -> Text { "{@x.to_fixed(1)} {@y.to_fixed(1)}" }

pub fn Point.translate(self) -> Text { "translate({@pair()})" }

pub fn Point.distance_to(self, other: Point) -> F64 { (other.x - @x).hypot(other.y - @y) }

// The point that's `length` along the way to `goal`.
pub fn Point.toward(self, goal: Point, length: F64) -> Point {
  share = length / @distance_to(goal)
  Point { x: @x + (goal.x - @x) * share, y: @y + (goal.y - @y) * share }
}

// The way that a crab walks to a vacancy that it can reach.
pub fn route(beach: Beach, home: Cell, vacancy: Cell) -> List<Point> {
  (walks_from(beach, vacancy)[home].trail + [home]).reversed().map(center)
}
