// What a play prepares: the longest chain that the hand could start on the turn after it.
import ./beach { Tile }
import ./chain { Shell, find_chain }
import ./game { Game, Play }
import ./grid { Cell, cell_count }
import ./history

// The piece at `card` in the hand is `shell`, and would start a chain of `length` there.
pub data Prospect { card: Size, shell: Shell, length: Size }

pub type Outlook = last_turn | no_chain | chain(Prospect)

// A forecast's chain, without the cost of moving and feeding everyone.
fn chain_length(game: Game, card: Size, shell: Shell) -> Size {
  proved require not game.is_over() and game.village.is_open(shell.cell)
  proved require card < game.hand.size and game.hand[card] == Tile.shell(shell.size)
  claim result == game.chain_from(card, shell.cell)

  var beach = copy game.village.beach
  beach[shell.cell] = :shell(shell.size)
  find_chain(beach, game.village.crabs, shell).size
}

// The chain is there to be played.
pub spec fn is_on_offer(prospect: Prospect, game: Game) -> Bool {
  game.hand.get(prospect.card) == Tile.shell(prospect.shell.size)
    and game.chain_from(prospect.card, prospect.shell.cell) == prospect.length
    and prospect.length > 0
}

// The play's chain is shorter than the best, or ties and has no smaller shell or earlier cell.
pub spec fn is_no_better(game: Game, card: Size, cell: Cell, best: Prospect?) -> Bool {
  length = game.chain_from(card, cell)
  Prospect { shell, length: longest, .. } = best else return length == 0
  length < longest
    or (length == longest
      and game.hand.get(card) is some(:shell(size))
      and (size > shell.size or (size == shell.size and cell >= shell.cell)))
}

fn Prospect.rank(self) -> (Int, Int, Int) { (@length, -@shell.size, -@shell.cell) }

// The longest chain that can be started now, if any can.
pub fn best_prospect(game: Game) -> Prospect? {
  claim if result is some(best) { is_on_offer(best, game) }
  claim every card: Size {
    every cell: Cell { is_no_better(game, card, cell, result) }
  }

  if game.is_over() { return none }
  var best: Prospect? = none
  for card, tile in game.hand {
    invariant if best is some(found) { is_on_offer(found, game) }
    invariant every done in 0..card {
      every cell: Cell { is_no_better(game, done, cell, best) }
    }

    :shell(size) = tile else continue
    for cell in 0..cell_count {
      invariant if best is some(found) { is_on_offer(found, game) }
      invariant every done in 0..card {
        every other: Cell { is_no_better(game, done, other, best) }
      }

      invariant every done in 0..cell { is_no_better(game, card, done, best) }

      if not game.village.is_open(cell) { continue }
      shell = Shell { cell, size }
      prospect = Prospect { card, shell, length: chain_length(game, card, shell) }
      if prospect.length == 0 or (best is some(rival) and rival.rank() >= prospect.rank()) {
        continue
      }

      best = prospect
    }
  }

  best
}

// It's none if the play isn't allowed.
pub fn look_ahead(game: Game, play: Play) -> Outlook? {
  claim (result is none) == (game.forecast(play) is none)
  claim if result is not none { (result == Outlook.last_turn) == (game.turns_left == 1) }

  // The chain that's promised is there after the play, and none is longer.
  claim if result is some(:chain(promised)) {
    history.after(game, play) is some(next) and is_on_offer(promised, next) and every card: Size {
      every cell: Cell { is_no_better(next, card, cell, promised) }
    }
  }

  claim if result == Outlook.no_chain {
    history.after(game, play) is some(next) and every card: Size {
      every cell: Cell { next.chain_from(card, cell) == 0 }
    }
  }

  next = try history.after(game, play)
  if next.is_over() { return :last_turn }
  if best_prospect(next) is some(prospect) { :chain(prospect) } else { :no_chain }
}
