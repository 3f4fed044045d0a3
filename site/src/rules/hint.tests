import ./beach { Tile }
import ./grid { cells }
import ./level { Level }
import ./outlook { played_for }
import ./village { Village }

// Every play that's allowed, by piece and then by cell, with the game that it leads to.
pub fn outcomes(game: Game) -> List<(Play, Game)> {
  var all = List<(Play, Game)>()
  for card in 0..game.hand.size {
    for cell in cells {
      var next = copy game
      if next.play(Play { card, cell }) is not none { all.push((Play { card, cell }, next)) }
    }
  }

  all
}

fn latest_chain(game: Game) -> Int { game.turns[game.turns.size - 1].moves.size }

// The plain model really plays every pair of turns, and then breaks the ties one rule at a time.
fn plain_hint(game: Game) -> Play? {
  var rivals = outcomes(game).map(((play, next)) => {
    (play, latest_chain(next), outcomes(next).map(it => latest_chain(it.1)).max() else 0)
  })

  longest = rivals.map(it => max(it.1, it.2)).max() else 0
  if longest == 0 { return none }
  rivals.retain(it => max(it.1, it.2) == longest)
  longest_now = rivals.map(it => it.1).max()
  rivals.retain(it => it.1 == longest_now)
  longest_next = rivals.map(it => it.2).max()
  rivals.first_where(it => it.2 == longest_next)?.0
}

test "a beach's hint agrees with really playing every pair of turns" {
  set_time_limit(120s)
  turns = each(0, 3, 7, 11, 15, 19, 21, 22, 23, 24)
  number = u32(100 * each(1, 2) + turns)
  game = played_for(turns, :beach(number), number)
  expect on_beach(game) == plain_hint(game)
}

type Pieces = List<Tile> where 1 <= it.size <= 3

test "it does so on a small patch of sand too, where ties are common" (
  patch: List<Tile>,
  pieces: Pieces,
) {
  var village = Village()
  for cell in cells {
    village.lay(cell, if cell < 15 { patch.get(cell) else :sand } else { :rock }, squeeze: cell % 7)
  }

  game = Game(village, pieces, pieces.size)
  expect on_beach(game) == plain_hint(game)
}

test "beach 1's first three hints give chains of 5, 3 and 6" {
  var game = Level.beach(1).replay([])
  for (size, cell, length) in [(6, 48, 5), (5, 8, 3), (7, 39, 6)] {
    play = on_beach(game) else panic("no hint")
    expect game.hand[play.card] == :shell(size) and play.cell == cell
    expect game.play(play)?.moves.size == length
  }
}
