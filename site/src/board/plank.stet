// Where the crabs stand in line, and the plank that they stand on.
import ../rules/grid { Cell, cells, column, row }
import ./geometry { Point, board_width, center }

const line_spacing = 78.0

// A line moves along its row by this much at a time, to look for room.
const shuffle = 25.0

// How far a crab and its shell reach from the center of their cell.
const resident_reach = 40.0

pub const plank_height = 68.0

pub data Plank { x: F64, y: F64, width: F64 }

pub fn plank_under(line: [Point]) -> Plank {
  (front, back) = (line[0], line[line.size - 1])
  Plank { x: front.x - 46.0, y: front.y - 16.0, width: back.x - front.x + 88.0 }
}

pub fn Plank.covers(self, home: Cell) -> Bool {
  Point { x, y } = center(home)
  @x - resident_reach < x < @x + @width + resident_reach
    and @y - resident_reach < y < @y + plank_height + resident_reach
}

// The line forms just below the shell if that's clear of everyone who's `at_home`, and otherwise
// on the nearest stretch of another row that is, or that has the fewest of them.
pub fn places_in_line(vacancy: Cell, count: Size, at_home: [Cell]) -> List<Point> {
  spacing = min(line_spacing, (board_width - 2.0 * line_spacing) / F64(count))
  length = spacing * F64(count - 1)
  shell = center(vacancy)
  var middles = List<Point>()
  for first in cells.filter(cell => column(cell) <= 1 and row(cell) != row(vacancy)) {
    y = center(first).y - if row(first) > row(vacancy) { 23.0 } else { 17.0 }
    for shuffles in -28..=28 {
      margin = line_spacing + length / 2.0
      x = (shell.x + shuffle * F64(shuffles)).clamp(margin, board_width - margin)
      middles.push(Point { x, y })
    }
  }

  best = middles.min_by(middle => {
    ends = [-0.5, 0.5].map(side => Point { ..middle, x: middle.x + side * length })
    plank = plank_under(ends)
    (at_home.count(home => plank.covers(home)), middle.distance_to(shell))
  }) else panic("the beach has other rows")

  List.filled_by(count, place => Point { ..best, x: best.x - length / 2.0 + spacing * F64(place) })
}
