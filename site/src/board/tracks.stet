// Keeps arrows apart where they cross the same cell, by running them side by side.
import ./geometry { Point }

const track_spacing = 20.0

// However many tracks there are, the outer ones are no farther apart than this.
const widest_spread = 64.0

fn crossed(route: [Point]) -> [Point] { route[1..route.size - 1] }

fn share_a_cell(a: [Point], b: [Point]) -> Bool { crossed(a).any(point => crossed(b).has(point)) }

// A route is the centers of its cells. One that shares no cell on its way is left as it is.
pub fn side_by_side(routes: [List<Point>]) -> List<List<Point>> {
  var tracks = List<Int>()
  for route in routes {
    var track = 0
    while any i in 0..tracks.size { tracks[i] == track and share_a_cell(routes[i], route) } {
      track += 1
    }

    tracks.push(track)
  }

  last_track = F64(tracks.max() else 0)
  spacing = min(track_spacing, widest_spread / max(last_track, 1.0))
  List.filled_by(routes.size, i => {
    is_alone = routes.count(other => share_a_cell(other, routes[i])) <= 1
    shifted(routes[i], if is_alone { 0.0 } else { (F64(tracks[i]) - last_track / 2.0) * spacing })
  })
}

// One unit to the side of a leg. It's the same side whichever way the leg is walked.
fn sideways(from: Point, to: Point) -> Point {
  length = from.distance_to(to) * if to.x > from.x { 1.0 } else { -1.0 }
  Point { x: (from.y - to.y) / length, y: (to.x - from.x) / length }
}

// Each leg moves `offset` to the side, and a bend moves to where its two legs then meet.
fn shifted(route: [Point], offset: F64) -> List<Point> {
  legs = List.filled_by(route.size - 1, i => sideways(route[i], route[i + 1]))
  List.filled_by(route.size, i => {
    (a, b) = (legs[max(i - 1, 0)], legs[min(i, legs.size - 1)])
    reach = offset / (1.0 + a.x * b.x + a.y * b.y)
    Point { x: route[i].x + (a.x + b.x) * reach, y: route[i].y + (a.y + b.y) * reach }
  })
}
