import ./beach { bare_beach }
import ./grid { cells, distance }

test "on bare sand, a crab walks two cells" (home: Cell, vacancy: Cell) {
  expect can_reach(bare_beach(), home, vacancy) == (distance(home, vacancy) <= 2)
}

test "everything but sand and lanes is in the way" {
  var beach = bare_beach()
  beach[16] = each(Tile.rock, Tile.pool, Tile.weed, Tile.shell(3))
  expect not can_reach(beach, 15, 17)
  expect can_reach(beach, 16, 17)
}

test "a crab goes around a corner while either side is open" {
  var beach = bare_beach()
  beach[10] = :rock
  expect walks_from(beach, 18)[3] == Walk { trail: [18, 11], steps: 2 }
  beach[11] = :weed
  expect not can_reach(beach, 3, 18)
}

test "a lane is free, however long it is" {
  var beach = bare_beach()
  for cell in 23..=26 { beach[cell] = :lane }
  expect walks_from(beach, 22)[28] == Walk { trail: [22, 23, 24, 25, 26, 27], steps: 2 }
  expect not can_reach(beach, 29, 22)
}

test "the way back is as long as the way there" (tiles: List<(Cell, Tile)>, home: Cell) {
  var beach = bare_beach()
  for (cell, tile) in tiles { beach[cell] = tile }
  there = walks_from(beach, home)
  for cell in cells.filter(cell => there[cell].steps <= walking_distance) {
    expect walks_from(beach, cell)[home].steps == there[cell].steps
  }
}

test "the quick count of steps agrees with the walks" (tiles: List<(Cell, Tile)>, vacancy: Cell) {
  var beach = bare_beach()
  for (cell, tile) in tiles { beach[cell] = tile }
  expect steps_from(beach, vacancy) == walks_from(beach, vacancy).map(walk => walk.steps)
}
