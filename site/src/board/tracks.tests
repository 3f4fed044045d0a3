import ../rules/game { Play }
import ../rules/grid { Cell, cells }
import ../rules/outlook { played_for }
import ./geometry { center, route }

fn through(way: [Cell]) -> List<Point> { way.map(center) }

test "two arrows along one lane run side by side, and one that's alone stays where it was" {
  (lane, alone) = (through([22, 23, 24, 25]), through([0, 1, 2]))
  there_and_back = side_by_side([lane, lane.reversed(), alone])
  expect there_and_back[0].all(point => point.y == 318.0)
  expect there_and_back[1].all(point => point.y == 338.0)
  expect there_and_back[2] == alone
}

// How far `point` is from the line through `a` and `b`.
fn away_from(point: Point, a: Point, b: Point) -> F64 {
  ((b.x - a.x) * (point.y - a.y) - (b.y - a.y) * (point.x - a.x)).abs() / a.distance_to(b)
}

test "no two arrows of a chain lie on each other, and each keeps to its own cells" (seed: u32) {
  game = played_for(14, :beach(seed), seed)
  plays = cells.flat_map(cell => List.filled_by(4, card => Play { card, cell }))
  for turn in plays.filter_map(play => game.forecast(play)) {
    routes = turn.moves.map(move => {
      route(turn.after.beach, turn.before.crabs[move.crab].home, move.into.cell)
    })

    // Each leg is a pair of cells' centers, and then the same pair as it's drawn.
    var legs = List<(Point, Point, Point, Point)>()
    for i, drawn in side_by_side(routes) {
      for at in 1..drawn.size {
        (from, to) = (routes[i][at - 1], routes[i][at])
        expect away_from(drawn[at], from, to) < 33.0 and away_from(drawn[at - 1], from, to) < 33.0
        for (a, b, drawn_a, drawn_b) in legs {
          if (a, b) == (from, to) or (a, b) == (to, from) {
            expect away_from(drawn[at], drawn_a, drawn_b) > 6.0
          }
        }

        legs.push((from, to, drawn[at - 1], drawn[at]))
      }
    }
  }
}
