const first = Level.puzzle(1)
const second = Level.puzzle(2)

test "starting over clears the plays, but keeps the records and the other levels" {
  var logbook = Logbook {}
  logbook.record(first, first.replay([Play { card: 0, cell: 16 }]))
  logbook.record(second, second.replay([Play { card: 0, cell: 0 }]))
  logbook.record(first, first.replay([]))
  expect logbook.visits == [
    Visit { level: first, best_chain: 4, best_joy: 40 },
    Visit { level: second, plays: [Play { card: 0, cell: 0 }] },
  ]
}

test "a replay stops at a play that isn't allowed" {
  plays = [Play { card: 0, cell: 0 }, Play { card: 0, cell: 0 }, Play { card: 0, cell: 2 }]
  expect second.replay(plays).plays() == plays[..1]
}

test "any game comes back from its saved text" (level: Level, moves: List<(u8, u8)>) {
  var game = level.replay([]), logbook = Logbook {}
  for (card, cell) in moves { _ = game.play(Play { card: card % 4, cell: cell % 52 }) }
  logbook.record(level, game)
  saved = json.decode<Logbook>(json.encode(logbook))
  expect level.replay(saved.visit(level).plays) == game
}
