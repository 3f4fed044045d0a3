// Finds a way to a puzzle's goal.
import ./game { Game, Play }
import ./grid { cell_count }
import ./hint { comes_before }
import ./history { after, replay }
import ./outlook { best_prospect }

spec fn meets(game: Game, play: Play, goal: Size) -> Bool {
  game.forecast(play) is some(turn) and turn.moves.size >= goal
}

// The goal has been met, or some way of playing on meets it.
pub spec fn is_solvable(game: Game, goal: Size) -> Bool {
  decreases game.turns_left

  game.longest_chain >= goal or any play: Play {
    meets(game, play, goal) or (after(game, play) is some(next) and is_solvable(next, goal))
  }
}

// The play meets the goal, or leaves a way to.
pub spec fn leads_on(game: Game, play: Play, goal: Size) -> Bool {
  meets(game, play, goal) or (after(game, play) is some(next) and is_solvable(next, goal))
}

fn can_solve(game: Game, goal: Size) -> Bool {
  decreases (game.turns_left, 1)
  claim result == is_solvable(game, goal)

  if game.longest_chain >= goal { return true }

  // Most of the search is last turns, which needn't be played out.
  if game.turns_left <= 1 { return (best_prospect(game)?.length else 0) >= goal }
  first_step(game, goal) is not none
}

// The earliest piece in hand, and then the first cell, that meets the goal or leaves a way to.
pub fn first_step(game: Game, goal: Size) -> Play? {
  decreases (game.turns_left, 0)
  claim terminates
  claim if result is some(step) { leads_on(game, step, goal) }
  claim every play: Play {
    if leads_on(game, play, goal) { result is some(step) and not comes_before(play, step) }
  }

  // Following the steps solves any game that can be solved, since each leaves it that way, there's
  // always another until the goal is met, and the turns run out.
  claim if result is some(step) { after(game, step) is some(next) and is_solvable(next, goal) }
  claim if is_solvable(game, goal) and game.longest_chain < goal {
    result is not none and not game.is_over()
  }

  for card in 0..game.hand.size {
    for cell in 0..cell_count {
      invariant every play: Play {
        (play.card, play.cell) >= (card, cell) or not leads_on(game, play, goal)
      }

      next = after(copy game, Play { card, cell }) else continue
      if can_solve(next, goal) { return Play { card, cell } }
    }
  }

  none
}

// The game as it was `count` turns before the end of `plays`.
fn undone(start: Game, plays: [Play], count: Int) -> Game? {
  if not start.turns.is_empty() or not 0 <= count <= plays.size { return none }
  replay(start, plays[..plays.size - count])
}

// The fewest of `plays` to take back for there to be a way to the goal, if there ever was one.
pub fn turns_to_undo(start: Game, plays: [Play], goal: Size) -> Size? {
  claim if result is some(count) {
    count >= 1 and undone(start, plays, count) is some(earlier) and is_solvable(earlier, goal)
  }

  claim every fewer in 1..(result else plays.size + 1) {
    if undone(start, plays, fewer) is some(earlier) { not is_solvable(earlier, goal) }
  }

  for count in 1..plays.size + 1 {
    if undone(start, plays, count) is some(earlier) and can_solve(earlier, goal) { return count }
  }

  none
}
