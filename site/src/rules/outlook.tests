import random
import ./grid { cells }
import ./level { Level }
import ./village { Village }

// A game that's `turns` random turns in, or over.
pub fn played_for(turns: Int, level: Level, seed: u32) -> Game {
  var game = level.replay([]), rng = random.new(seed)
  for cell in rng.sample(cells, cells.size) {
    if game.turns.size == turns or game.is_over() { break }
    _ = game.play(Play { card: rng.below(game.hand.size), cell })
  }

  game
}

// The plain model really plays each shell, from the smallest up, and keeps the first best chain.
fn plain_outlook(take game: Game, play: Play) -> Outlook? {
  _ = try game.play(play)
  if game.turns_left == 0 { return :last_turn }
  var outlook = Outlook.no_chain, longest = 0
  for size in 1..=12 {
    card = game.hand.find(:shell(size)) else continue
    for cell in cells {
      length = game.forecast(Play { card, cell })?.moves.size else 0
      if length <= longest { continue }
      longest = length
      outlook = :chain(Prospect { card, shell: Shell { cell, size }, length })
    }
  }

  outlook
}

test "looking ahead agrees with really playing both turns" (level: Level, seed: u32, cell: Cell) {
  game = played_for(seed % u32(level.replay([]).turns_left), level, seed)
  for card in 0..=4 {
    expect look_ahead(game, Play { card, cell }) == plain_outlook(copy game, Play { card, cell })
  }
}

test "of two shells that could start as long a chain, the smaller is named" {
  game = Level.beach(1).replay([])
  expect look_ahead(game, Play { card: 0, cell: 26 })
    == Outlook.chain(Prospect { card: 1, shell: Shell { cell: 33, size: 6 }, length: 4 })
}

test "the shell that a play draws counts, and the one that it spends doesn't" {
  var village = Village()
  village.lay(0, :shell(1))
  drawing = Game(village, [:lane, :lane, :lane, :lane, :shell(2)], 2)
  expect look_ahead(drawing, Play { card: 1, cell: 51 })
    == Outlook.chain(Prospect { card: 1, shell: Shell { cell: 1, size: 2 }, length: 1 })
  spending = Game(village, [:shell(2), :lane], 2)
  expect look_ahead(spending, Play { card: 0, cell: 51 }) == Outlook.no_chain
}
