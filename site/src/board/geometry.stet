// Where things are in the drawing of the beach.
import ../rules/beach { Beach }
import ../rules/grid { Cell, column, row }
import ../rules/walking { walks_from }

pub const board_width = 820.0
pub const board_height = 656.0

pub data Point { x: F64, y: F64 }

pub fn center(cell: Cell) -> Point {
  Point { x: F64(60 + 50 * column(cell)), y: F64(67 + 87 * row(cell)) }
}

pub fn Point.pair(self) -> Text { "{@x.to_fixed(1)} {@y.to_fixed(1)}" }

pub fn Point.translate(self) -> Text { "translate({@pair()})" }

pub fn Point.distance_to(self, other: Point) -> F64 { (other.x - @x).hypot(other.y - @y) }

fn Point.blend(self, goal: Point, share: F64) -> Point {
  Point { x: @x + (goal.x - @x) * share, y: @y + (goal.y - @y) * share }
}

// The point that's `length` along the way to `goal`.
pub fn Point.toward(self, goal: Point, length: F64) -> Point {
  @blend(goal, length / @distance_to(goal))
}

// The way that a crab walks to a vacancy that it can reach.
pub fn route(beach: Beach, home: Cell, vacancy: Cell) -> List<Point> {
  (walks_from(beach, vacancy)[home].trail + [home]).reversed().map(center)
}

// The point that's `share` of the way through `points`, giving each leg the same time.
pub fn along(points: [Point], share: F64) -> Point {
  legs_done = share * F64(points.size - 1)
  leg = legs_done.floor().to_int_clamped(0, points.size - 1)
  next = points.get(leg + 1) else return points[leg]
  points[leg].blend(next, legs_done - F64(leg))
}
