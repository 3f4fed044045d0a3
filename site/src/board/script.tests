import random
import ../rules/beach { Tile }
import ../rules/day
import ../rules/game { Game, Play }
import ../rules/grid { cells, touches }
import ../rules/level { Level }
import ../rules/village { Village }
import ./geometry { board_height, board_width }

test "any line fits on the beach" {
  for place in places_in_line(each(0, 7, 14, 44, 45, 51), each(2, 5, 24), []) {
    expect 40.0 < place.x < board_width - 40.0 and 40.0 < place.y < board_height - 50.0
  }
}

test "no crab jumps between scenes, and each ends where the rules put it" (number: u32) {
  var game = day.deal(number), rng = random.new(number)
  for cell in rng.sample(cells, 30) {
    turn = game.play(Play { card: rng.below(4), cell }) else continue
    var places = turn.before.crabs.map(crab => center(crab.home))
    for scene in script(turn) {
      for id, crab in scene.crabs {
        path = scene.walkers.first_where(walker => walker.id == id)?.path else [center(crab.home)]
        if id == places.size { places.push(path[0]) }
        expect path[0] == places[id]
        places[id] = path[path.size - 1]
      }
    }

    expect places == turn.after.crabs.map(crab => center(crab.home))
  }
}

// Shells and lanes that are packed together, so that the lines get long.
fn crowded_turns(seed: u32) -> List<Turn> {
  var rng = random.new(seed)
  pieces = List.filled_by(20, _ => if rng.below(4) == 0 {
    Tile.lane
  } else {
    Tile.shell(1 + rng.below(12))
  })

  var game = Game(Village(), pieces, pieces.size)
  for cell in rng.sample(cells[8..44], pieces.size) { _ = game.play(Play { card: 0, cell }) }
  game.turns
}

test "each scene shows the moves so far, the vacancy, and how cramped everyone is" (seed: u32) {
  for turn in crowded_turns(seed) {
    scenes = script(turn)
    var crabs = turn.before.crabs, links = List<Link>(), vacancy = turn.play.cell, shown = 0
    for done, move in turn.moves {
      // A crab that has no rival walks straight in, and any other waits in line first.
      for _ in 0..min(move.line.size, 2) {
        scene = scenes[shown]
        expect (scene.crabs, scene.links, scene.vacancy) == (crabs, links, some(vacancy))
        expect scene.walkers.map(walker => walker.id) == move.line
        shown += 1
      }

      expect scenes[shown - 1].caption.starts_with("{crab_name(move.crab)} ")
      links.push(Link { number: done + 1, cell: vacancy })
      left = replace(edit crabs[move.crab], Crab { home: vacancy, size: move.into.size })
      vacancy = left.home
    }

    if turn.tile is :shell(_) {
      :shell(size) = turn.after.beach[vacancy] else panic("the last vacancy isn't a shell")
      expect scenes[shown].crabs == crabs + [Crab { home: vacancy, size }]
      expect (scenes[shown].links, scenes[shown].vacancy) == (links, some(vacancy))
      shown += 1
    }

    expect scenes.size == shown
  }
}

test "a line of any length stands from left to right, with the biggest first" (seed: u32) {
  for scene in crowded_turns(seed).flat_map(script).filter(scene => not scene.line.is_empty()) {
    standing = scene.walkers.sorted_by(walker => walker.path[walker.path.size - 1].x)
    sizes = standing.map(walker => scene.crabs[walker.id].size)
    expect sizes == sizes.sorted().reversed()
    expect standing.map(walker => walker.path[walker.path.size - 1]) == scene.line
    expect scene.caption.starts_with("{sizes.size} crabs line up")
  }
}

test "the packed beaches do have long lines to check" {
  moves = List.filled_by(30, seed => u32(seed)).flat_map(crowded_turns).flat_map(turn => turn.moves)
  expect moves.count(move => move.line.size >= 4) >= 30 and moves.any(move => move.line.size >= 8)
}

test "a crab is drawn walking by cells that touch, and through nothing in its way" (seed: u32) {
  for turn in crowded_turns(seed) {
    for move in turn.moves {
      for id in move.line {
        way = way_to_shell(turn, move, id)
          .filter_map(point => cells.first_where(cell => center(cell) == point))
        expect way[0] == turn.before.crabs[id].home and way[way.size - 1] == move.into.cell
        for i in 1..way.size { expect touches(way[i - 1], way[i]) }
        crossed =
          way[1..way.size - 1].map(cell => turn.after.beach[cell]).filter(tile => tile != :lane)
        expect crossed.is_empty() or crossed == [:sand]
      }
    }
  }
}

test "a crab that only tied isn't called the most cramped" {
  game = Level.puzzle(4).replay([Play { card: 0, cell: 18 }, Play { card: 0, cell: 7 }])
  expect script(game.turns[1])[1].caption == "Pip wins the tie, and moves in."
}
