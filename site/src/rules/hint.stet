// Which play to hint at.
import ./game { Game, Play }
import ./grid { Cell, cell_count }
import ./history
import ./outlook { look_ahead }

// The chain that a play starts, and the longest that it allows on the turn after.
data Chains { now: Size, next: Size }

spec fn is_longest_on_offer(length: Size, game: Game) -> Bool {
  (every play: Play { game.chain_from(play.card, play.cell) <= length })
    and (length == 0 or any card: Size {
      any cell: Cell { game.chain_from(card, cell) == length }
    })
}

fn chains_of(game: Game, play: Play) -> Chains? {
  claim (result is none) == (game.forecast(play) is none)
  claim if result is some(chains) { chains.now == game.chain_from(play.card, play.cell) }
  claim if result is some(chains) {
    history.after(game, play) is some(next) and is_longest_on_offer(chains.next, next)
  }

  outlook = try look_ahead(game, play)
  turn = try game.forecast(play)
  Chains { now: turn.moves.size, next: if outlook is :chain(best) { best.length } else { 0 } }
}

fn Chains.rank(self) -> (Size, Size, Size) { (max(@now, @next), @now, @next) }

// Whether `a` is earlier in the hand than `b`, or is the same piece on an earlier cell.
pub spec fn comes_before(a: Play, b: Play) -> Bool {
  a.card < b.card or (a.card == b.card and a.cell < b.cell)
}

// With no `best`, a play has to give no chain on either turn.
spec fn is_no_better(game: Game, play: Play, best: Play?) -> Bool {
  Chains { now, next } = chains_of(game, play) else return true
  hinted = best else return now == 0 and next == 0
  theirs = chains_of(game, hinted) else return false
  if max(now, next) != max(theirs.now, theirs.next) {
    return max(now, next) < max(theirs.now, theirs.next)
  }

  if now != theirs.now { return now < theirs.now }
  if next != theirs.next { return next < theirs.next }
  not comes_before(play, hinted)
}

// The play that allows the longest chain on this turn or the next, if either can have one.
pub fn on_beach(game: Game) -> Play? {
  claim if result is some(best) { chains_of(game, best) is some(it) and it.now + it.next > 0 }
  claim every play: Play { is_no_better(game, play, result) }

  var best: Play? = none, longest = Chains { now: 0, next: 0 }
  for card in 0..game.hand.size {
    invariant (best is none) == (longest.now + longest.next == 0)
    invariant every play: Play { play.card >= card or is_no_better(game, play, best) }

    for cell in 0..cell_count {
      invariant if best is some(it) {
        (it.card, it.cell) < (card, cell) and chains_of(game, it) == longest
      }

      invariant every play: Play {
        (play.card, play.cell) >= (card, cell) or is_no_better(game, play, best)
      }

      chains = chains_of(game, Play { card, cell }) else continue
      if chains.rank() > longest.rank() { (best, longest) = (Play { card, cell }, chains) }
    }
  }

  best
}
