import random
import ../rules/day
import ../rules/game { Play }
import ../rules/grid { cells }
import ../rules/level { Level }
import ./geometry { board_height }

test "any line fits on the beach" {
  for place in places_in_line(each(0, 7, 14, 44, 45, 51), each(2, 5, 24)) {
    expect 40.0 < place.x < board_width - 40.0 and 40.0 < place.y < board_height - 50.0
  }
}

test "no crab jumps between scenes, and each ends where the rules put it" (number: u32) {
  var game = day.deal(number), rng = random.new(number)
  for cell in rng.sample(cells, 30) {
    turn = game.play(Play { card: rng.below(4), cell }) else continue
    var places = turn.before.crabs.map(crab => center(crab.home))
    for scene in script(turn) {
      for id, crab in scene.crabs {
        path = scene.walkers.first_where(walker => walker.id == id)?.path else [center(crab.home)]
        if id == places.size { places.push(path[0]) }
        expect path[0] == places[id]
        places[id] = path[path.size - 1]
      }
    }

    expect places == turn.after.crabs.map(crab => center(crab.home))
  }
}

test "a crab that only tied isn't called the most cramped" {
  game = Level.puzzle(4).replay([Play { card: 0, cell: 18 }, Play { card: 0, cell: 7 }])
  expect script(game.turns[1])[1].caption == "Pip wins the tie, and moves in."
}
