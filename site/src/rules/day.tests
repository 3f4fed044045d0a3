import ./game { Play }

test "every beach opens with a chain of at least four to find" (number: u32) {
  game = deal(number)
  expect cells.any(
    cell => game.forecast(Play { card: 0, cell }) is some(turn) and turn.moves.size >= 4
  )
}

test "every day can be played to its end, with four pieces to choose from" (number: u32) {
  var game = deal(number)
  for _ in 0..24 {
    expect not game.is_over() and game.hand.size == 4
    cell = cells.first_where(cell => game.village.is_open(cell)) else panic("the beach is full")
    expect game.play(Play { card: 0, cell }) is not none
  }

  expect game.is_over()
}

test "the tide turns every eight turns" {
  expect [0, 7, 8, 15, 16, 24].map(turns => tide_after(turns))
    == [:morning, :morning, :afternoon, :afternoon, :evening, :evening]
}
