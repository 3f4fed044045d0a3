import ./hint { outcomes }
import ./level { Advice, Level, puzzle_count }
import ./outlook { played_for }

// The plain model plays out every way of finishing the game.
fn plainly_solvable(game: Game, goal: Size) -> Bool {
  if game.is_over() { return game.longest_chain >= goal }
  outcomes(game).any(it => plainly_solvable(it.1, goal))
}

// Every puzzle can be solved from its start, so the model is spared that search.
fn plain_advice(puzzle: Level, game: Game) -> Advice {
  goal = puzzle.goals()[0]
  if outcomes(game).first_where(it => plainly_solvable(it.1, goal)) is some((play, _)) {
    return :play(play)
  }

  var earlier = puzzle.undo(game) else panic("nothing to undo")
  while not earlier.turns.is_empty() and not plainly_solvable(earlier, goal) {
    earlier = puzzle.undo(earlier) else panic("nothing to undo")
  }

  :undo(game.turns.size - earlier.turns.size)
}

// Undoes as it's told, and plays each hint until the game is over.
fn follow_hints(puzzle: Level, take game: Game) -> Game {
  if puzzle.hint(game) is :undo(count) {
    for _ in 0..count { game = puzzle.undo(game) else panic("nothing to undo") }
  }

  while not game.is_over() {
    :play(play) = puzzle.hint(game) else panic("a hint led to a dead end")
    expect game.play(play) is not none
  }

  game
}

test "following the hints solves each puzzle, from its start or after any old turns" {
  set_time_limit(120s)
  puzzle = Level.puzzle(each(1..=puzzle_count))
  for turns in 0..puzzle.replay([]).turns_left {
    game = follow_hints(puzzle, played_for(turns, puzzle, u32(turns)))
    expect puzzle.stars(game.longest_chain) == 1
  }
}

test "a puzzle's hint agrees with playing out every ending" {
  set_time_limit(120s)
  puzzle = Level.puzzle(each(2..=puzzle_count))
  :play(first) = puzzle.hint(puzzle.replay([])) else panic("no first hint")

  // These begin well or at random, and some then go on at random.
  var games: List<Game> = [
    puzzle.replay([first]),
    played_for(1, puzzle, 1),
    played_for(2, puzzle, 2),
  ]
  for i, (_, next) in outcomes(puzzle.replay([first])) {
    if i % 30 == 0 { games.push(next) }
  }

  for game in games.filter(game => not game.is_over()) {
    expect puzzle.hint(game) == plain_advice(puzzle, game)
  }
}

test "the first hint of a short puzzle is the first play that the model finds" {
  puzzle = Level.puzzle(each(1, 2, 4, 5))
  expect puzzle.hint(puzzle.replay([])) == plain_advice(puzzle, puzzle.replay([]))
}

test "once the goal is met, any play will do, and with no solution there's nothing to undo to" {
  start = Level.puzzle(2).replay([])
  plays = [Play { card: 0, cell: 22 }]
  expect first_step(replay(start, plays), 2) == Play { card: 0, cell: 0 }
  expect first_step(start, 7) is none and turns_to_undo(start, plays, 7) is none
}
