import test_tabs { css }
import ../helpers { cell_at, marks, open_muted, pieces, play_at, score }
import ../rules/day
import ../rules/game { Play }
import ../rules/grid { cells }
import ../rules/level { Level }
import ../samples { old_save, save_of }

with test_tabs

test "a puzzle that's missed can be tried again, and one that's solved leads to the next" {
  tab = open_muted("/?puzzle=2")
  play_at(tab, cell_at(4, 1))
  play_at(tab, cell_at(4, 5))
  expect tab.is_visible("Your longest chain was 3, and the goal is 6.")
  tab.click("Try again")
  tab.click("Piece 2: Top shell 4")
  play_at(tab, cell_at(4, 5))
  play_at(tab, cell_at(4, 1))
  expect tab.is_visible("One shell gave 6 crabs a bigger home.") and score(tab) == "6 84 0"
  expect tab.count(css(".goals .met")) == 1
  tab.click("Next puzzle")
  expect tab.is_visible("3. Across town") and tab.count(css(".goals .met")) == 0
}

test "starting a beach over asks first" {
  tab = open_muted("/?beach=1")
  play_at(tab, cell_at(4, 5))
  tab.click("Start over")
  tab.click("Cancel")
  expect score(tab) == "4 64 23"
  tab.click("Start over")
  tab.click("Clear the beach")
  expect score(tab) == "0 0 24"
}

test "going Back while that question is open clears nothing" {
  tab = open_muted("/?puzzle=1")
  play_at(tab, cell_at(3, 2))
  tab.click("Beaches and puzzles")
  tab.click("New beach")
  for cell in 0..3 { play_at(tab, cell) }
  tab.click("Start over")
  tab.back()
  if tab.is_visible("Clear the beach") { tab.click("Clear the beach") }
  expect score(tab) == "4 40 0"
}

test "a whole day ends with its totals, a chart of its chains, and a result to share" {
  set_time_limit(120s)
  tab = open_muted("/?beach=1")
  var game = day.deal(1), lengths = List<Int>(), joy = 0
  for turns in 0..24 {
    expect tab.texts(css(".tide"))
      == [["morning tide", "afternoon tide", "evening tide"][turns / 8]]
    expect tab.count(css(".coming")) == min(3, 23 - turns)
    options = cells.filter_map(cell => game.forecast(Play { card: turns % 4, cell }))
    best = options.max_by(turn => turn.moves.size) else panic("nowhere to play")
    lengths.push(best.moves.size)
    for move in best.moves {
      joy += best.moves.size * game.village.crabs[move.crab].squeeze
    }

    _ = game.play(best.play)
    tab.click(css(".piece:nth-child({turns % 4 + 1})"))
    play_at(tab, best.play.cell)
  }

  longest = lengths.max() else 0
  expect longest == 6  // That is just enough for one star.
  shells = tab.count(css(".scenery .seashell"))
  expect score(tab) == "{longest} {joy.with_commas()} 0"
  expect tab.is_visible("The sun sets on a village of {shells} crabs, after {lengths.sum()} moves.")
  expect tab.texts(css("figure text")) == lengths.filter(it => it > 0).map(it => "{it}")
  expect tab.count(css("figure .best[height='82']")) == lengths.count(it => it == longest)

  tab.click("Copy result")
  copied = tab.copied() else ""
  expect copied.starts_with("🦀 ★☆☆ A chain of 6, and {joy.with_commas()} joy.")
  expect copied.ends_with("/?beach=1")
}

// A whole day in which each turn starts the longest chain that it can.
fn play_greedily(number: u32) -> Game {
  var game = day.deal(number)
  while not game.is_over() {
    plays = cells.flat_map(cell => List.filled_by(4, card => Play { card, cell }))
    options = plays.filter_map(play => game.forecast(play))
    best = options.max_by(turn => turn.moves.size) else panic("nowhere to play")
    _ = game.play(best.play)
  }

  game
}

test "chains of 6, 8 and 10 each earn a star, and those just short of them don't" {
  set_time_limit(120s)
  (number, longest, won, heading) = each(
    (35, 5, 0, "A quiet day on the sand"),
    (4, 6, 1, "A street on the move"),
    (1, 7, 1, "A street on the move"),
    (0, 8, 2, "The talk of the tide pools"),
    (6, 9, 2, "The talk of the tide pools"),
    (2, 10, 3, "A shuffle for the ages"),
  )
  saved = save_of(:beach(u32(number)), play_greedily(u32(number)))
  tab = open_muted("/?beach={number}", saved: saved)
  goals: List<Text> = ["Chain of 6", "Chain of 8", "Chain of 10"]
  expect tab.texts(css(".longest")) == ["{longest}"] and tab.texts(css(".ending h3")) == [heading]
  expect tab.texts(css(".goals .met")) == goals[..won].map(goal => "{goal} , done")
  expect tab.texts(css(".goals li:not(.met)")) == goals[won..]
  tab.click("Copy result")
  expect (tab.copied() else "").starts_with("🦀 {"★".repeat(won)}{"☆".repeat(3 - won)} A chain")
}

test "a finished day can be played again with the same pieces, or left for a new beach" {
  tab = open_muted("/?beach=1", saved: save_of(:beach(1), play_greedily(1)))
  tab.click("Try a new beach")
  expect score(tab) == "0 0 24" and tab.address() != "/?beach=1"
  tab.back()
  tab.click("Play again")
  tab.click("Clear the beach")
  expect score(tab) == "0 0 24" and pieces(tab) == "Top shell 5, Top shell 6, Whelk 7, Top shell 4"
}

test "the last puzzle leads to today's beach" {
  plays = [
    Play { card: 0, cell: cell_at(3, 6) },
    Play { card: 0, cell: cell_at(4, 7) },
    Play { card: 0, cell: cell_at(7, 5) },
  ]
  tab = open_muted("/?puzzle=8", saved: save_of(:puzzle(8), Level.puzzle(8).replay(plays)))
  expect tab.is_visible("One shell gave 11 crabs a bigger home.")
  tab.click("Go to today's beach")
  expect tab.address() == "/?beach=20270301"
}

test "a result says how many hints were used, even one that was ignored, and only if any were" {
  tab = open_muted("/?beach=20270108", saved: old_save)
  expect score(tab) == "7 1,453 0" and tab.count(css(".toast")) == 0
  tab.click("Copy result")
  expect (tab.copied() else "").starts_with("🦀 ★☆☆ A chain of 7, and 1,453 joy. Can you beat it? ")

  tab.click("Undo the last turn")
  tab.click("Undo")
  expect score(tab) == "7 1,327 2"
  tab.click("Hint (3)")
  expect tab.attribute(css(".piece[aria-pressed=true]"), "aria-label") == "Piece 2: Lane"
  expect marks(tab, "hint-mark") == [("Hint", cell_at(4, 8))]
  expect tab.is_visible("Next turn: a chain of 7, with Conch 10.")

  for (piece, cell) in [("Piece 1: Conch 10", cell_at(5, 4)), ("Piece 1: Lane", cell_at(4, 8))] {
    tab.click(piece)
    play_at(tab, cell)
  }

  expect score(tab) == "7 1,453 0"
  tab.click("Copy result")
  expect (tab.copied() else "").contains(" A chain of 7, and 1,453 joy, with 1 hint. Can you")

  // Another tab has used one more, and this one hasn't heard.
  tab.store(:local, "hints.20270108", "2", is_heard: false)
  tab.click("Copy result")
  expect (tab.copied() else "").contains(" A chain of 7, and 1,453 joy, with 2 hints. Can you")
  tab.click("Play again")
  tab.click("Clear the beach")
  expect score(tab) == "0 0 24" and tab.is_visible("Hint (1)")
}
