fn small_game(turns: Size) -> Game {
  var village = Village()
  village.lay(23, :shell(3), squeeze: 4)
  village.lay(24, :shell(2), squeeze: 5)
  Game(village, [:pool, :shell(4), :lane, :shell(3), :weed], turns)
}

test "joy is the chain's length times the squeeze that it relieves, and the longest chain is kept" {
  var game = small_game(5)
  _ = game.play(Play { card: 1, cell: 22 })
  expect (game.longest_chain, game.joy) == (2, 18)
  _ = game.play(Play { card: 3, cell: 25 })
  expect (game.longest_chain, game.joy) == (2, 19)
}

test "a played piece is replaced where it was, until the deck runs out" {
  var game = small_game(5)
  _ = game.play(Play { card: 1, cell: 0 })
  expect game.hand == [:pool, :weed, :lane, :shell(3)]
  _ = game.play(Play { card: 0, cell: 1 })
  expect game.hand == [:weed, :lane, :shell(3)]
}

test "a play needs a piece, open sand and a turn" {
  var game = small_game(1)
  expect game.play(Play { card: 4, cell: 0 }) is none
  expect game.play(Play { card: 0, cell: 23 }) is none
  expect game.play(Play { card: 0, cell: 0 }) is not none and game.is_over()
  expect game.play(Play { card: 0, cell: 1 }) is none
}
