// What can be played: a day on a numbered beach, or a puzzle.
import json { Json }
import time
import ./day
import ./game { Game, Play }
import ./grid { Cell }
import ./hint
import ./history
import ./puzzles { Puzzle, puzzles }
import ./solver

pub const puzzle_count = puzzles.size

pub type PuzzleNumber = Int where 1 <= it <= puzzle_count

pub type Level = beach(u32) | puzzle(PuzzleNumber)
pub Level is Json

pub fn puzzle(number: PuzzleNumber) -> Puzzle { puzzles[number - 1] }

// Each date has a beach of its own, whose number is the date's digits.
pub fn beach_on(date: time.Date) -> Level {
  :beach(u32(date.year * 10_000 + date.month * 100 + date.day))
}

pub fn Level.date(self) -> time.Date? {
  :beach(number) = self else return none
  digits = "{number}"
  if digits.size != 8 { return none }
  time.Date.parse("{digits[..4]}-{digits[4..6]}-{digits[6..]}")
}

// The length of chain that earns each star.
pub fn Level.goals(self) -> List<Size> {
  match self {
    :beach(_) => [6, 8, 10]
    :puzzle(number) => [puzzle(number).goal]
  }
}

pub fn Level.stars(self, longest_chain: Size) -> Size {
  claim if self is :beach(_) {
    result == match longest_chain {
      0..=5 => 0
      6 | 7 => 1
      8 | 9 => 2
      else => 3
    }
  }

  claim if self is :puzzle(number) {
    result == if longest_chain >= puzzle(number).goal { 1 } else { 0 }
  }

  @goals().count(goal => longest_chain >= goal)
}

// Where to advise setting a piece down. In most puzzles the longest chain on offer is a trap, so
// it's advised only if it meets the goal.
pub fn Level.suggestion(self, game: Game, card: Size) -> Cell? {
  claim result is none or result == game.best_cell(card)
  claim if self is :beach(_) { result == game.best_cell(card) }

  // Advice never costs anyone a puzzle, and a piece that can solve one always gets some.
  claim if self is :puzzle(number) and result is some(cell) {
    game.chain_from(card, cell) >= puzzle(number).goal
  }

  claim if self is :puzzle(number) and result is none {
    every cell: Cell { game.chain_from(card, cell) < max(1, puzzle(number).goal) }
  }

  best = try game.best_cell(card)
  turn = try game.forecast(Play { card, cell: best })
  if self is :puzzle(number) and turn.moves.size < puzzle(number).goal { return none }
  best
}

// A beach may have no chain in sight, and a puzzle may need some turns undone.
pub type Advice = play(Play) | no_chain | undo(Size)

pub fn Level.hint(self, game: Game) -> Advice {
  require not game.is_over()
  claim if self is :beach(_) {
    if hint.on_beach(game) is some(play) {
      result == Advice.play(play)
    } else {
      result == :no_chain
    }
  }

  claim if self is :puzzle(number) {
    if solver.first_step(game, puzzle(number).goal) is some(play) {
      result == Advice.play(play)
    } else {
      result is :undo(turns)
        and solver.turns_to_undo(@start(), game.plays(), puzzle(number).goal) == turns
    }
  }

  :puzzle(number) = self else return :play(hint.on_beach(game) else return :no_chain)
  goal = puzzle(number).goal
  if solver.first_step(game, goal) is some(play) { return :play(play) }
  :undo(solver.turns_to_undo(@start(), game.plays(), goal) else panic("a puzzle has no solution"))
}

fn Level.start(self) -> Game {
  match self {
    :beach(number) => day.deal(number)
    :puzzle(number) => puzzle(number).start()
  }
}

pub fn Level.replay(self, plays: [Play]) -> Game { history.replay(@start(), plays) }

pub fn Level.undo(self, game: Game) -> Game? { history.undo(@start(), game.plays()) }
