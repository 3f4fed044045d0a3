const first = Level.puzzle(1)
const second = Level.puzzle(2)

test "starting over clears the plays, but keeps the records and the other levels" {
  var logbook = Logbook {}
  logbook.record(first, first.replay([Play { card: 0, cell: 16 }]))
  logbook.record(second, second.replay([Play { card: 0, cell: 0 }]))
  logbook.record(first, first.replay([]))
  expect logbook.visits == [
    Visit { level: first, best_chain: 4, best_joy: 40 },
    Visit { level: second, plays: [Play { card: 0, cell: 0 }] },
  ]
}

test "a replay stops at a play that isn't allowed" {
  plays = [Play { card: 0, cell: 0 }, Play { card: 0, cell: 0 }, Play { card: 0, cell: 2 }]
  expect second.replay(plays).plays() == plays[..1]
}

test "any game comes back from its saved text" (level: Level, moves: List<(u8, u8)>) {
  var game = level.replay([]), logbook = Logbook {}
  for (card, cell) in moves { _ = game.play(Play { card: card % 4, cell: cell % 52 }) }
  logbook.record(level, game)
  saved = json.decode<Logbook>(json.encode(logbook))
  expect level.replay(saved.visit(level).plays) == game
}

fn listed(logbook: Logbook, hinted: [u32], removed: [u32]) -> List<Level> {
  logbook.beaches(hinted, Set.of(removed)).map(visit => visit.level)
}

test "removing a beach drops every entry for it, and leaves the puzzle with the same number" {
  kept = [Visit { level: :beach(2), best_joy: 14 }, Visit { level: first, best_chain: 4 }]
  gone = Visit { level: :beach(1), best_chain: 4 }
  var logbook = Logbook { visits: [gone, kept[0], gone, kept[1]] }
  logbook.remove(1)
  expect logbook.visits == kept
}

test "a removed beach isn't listed for its hints or a start over, but is for a turn" {
  beach = Level.beach(1)
  var logbook = Logbook { visits: [Visit { level: first }, Visit { level: :beach(2) }] }
  expect listed(logbook, [1, 2, 3], []) == [:beach(2), beach, :beach(3)]
  expect logbook.record_over([], beach, beach.replay([]))
  expect listed(logbook, [1, 2, 3], [1]) == [:beach(2), :beach(3)]
  expect logbook.record_over([], beach, beach.replay([Play { card: 0, cell: 26 }]))
  expect listed(logbook, [1, 2, 3], [1]) == [beach, :beach(2), :beach(3)]
}
