import ./game { Play }
import ./grid { cells }

const solutions: List<List<(Tile, Cell)>> = [
  [(:shell(5), 16)],
  [(:shell(4), 26), (:shell(7), 22)],
  [(:lane, 17), (:lane, 18), (:shell(6), 0)],
  [(:pool, 18), (:shell(7), 7)],
  [(:weed, 33), (:shell(7), 22)],
  [(:lane, 9), (:weed, 22), (:shell(8), 11)],
  [(:pool, 41), (:shell(5), 40), (:shell(10), 35)],
  [(:shell(7), 20), (:weed, 28), (:shell(12), 49)],
]

test "every puzzle can be solved" {
  number = each(0..puzzles.size)
  var game = puzzles[number].start()
  for (tile, cell) in solutions[number] {
    card = game.hand.find(tile) else panic("that piece isn't in the hand")
    expect game.play(Play { card, cell }) is not none
  }

  expect game.is_over() and game.longest_chain == puzzles[number].goal
}

test "after the first, no puzzle is solved by one piece" {
  puzzle = puzzles[each(1..puzzles.size)]
  game = puzzle.start()
  for card in 0..game.hand.size {
    turns = cells.filter_map(cell => game.forecast(Play { card, cell }))
    expect turns.all(turn => turn.moves.size < puzzle.goal)
  }
}

test "every map has a word for each cell" {
  expect puzzles.all(puzzle => puzzle.map.words().list().size == 52)
}
