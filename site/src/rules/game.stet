// A game: the village, the pieces that are dealt, and the score.
import json { Json }
import ./beach { Tile }
import ./chain { Move, Shell, is_chain }
import ./grid { Cell }
import ./village { Village, have_moved }

const hand_size = 4

// `card` is a place in the hand.
pub data Play { card: Size, cell: Cell }
pub Play is Json

// All that a play did, or would do.
pub data Turn { play: Play, tile: Tile, before: Village, after: Village, moves: List<Move> }

// How much squeeze the chain relieves.
pub fn Turn.relief(self) -> Int { @moves.sum(move => Int(@before.crabs[move.crab].squeeze)) }

pub fn Turn.joy(self) -> Int { @moves.size * @relief() }

pub type Game {
  pub readonly village: Village,
  pub readonly hand: List<Tile>,
  pub readonly deck: List<Tile>,
  pub readonly turns_left: Size,
  pub readonly turns: List<Turn> = [],
  pub readonly longest_chain: Size = 0,
  pub readonly joy: Int = 0,
}

pub fn Game.new(take village: Village, pieces: [Tile], turns: Size) -> Game {
  require turns <= pieces.size

  held = min(hand_size, pieces.size)
  Game { village, hand: pieces[..held], deck: pieces[held..], turns_left: turns }
}

pub fn Game.is_over(self) -> Bool { @turns_left == 0 }

pub fn Game.plays(self) -> List<Play> { @turns.map(turn => turn.play) }

// What a play would do, or none if it isn't allowed.
pub fn Game.forecast(self, play: Play) -> Turn? {
  claim (result is none)
    == (@is_over() or play.card >= @hand.size or not @village.is_open(play.cell))
  claim if result is some(turn) {
    turn.after.beach[play.cell] == @hand[play.card]
      and have_moved(turn.after.crabs, @village.crabs, turn.moves)
  }

  claim if result is some(turn) and @hand[play.card] is :shell(size) {
    is_chain(turn.moves, turn.after.beach, @village.crabs, Shell { cell: play.cell, size })
  }

  if @is_over() { return none }
  tile = try @hand.get(play.card)
  var after = @village
  moves = after.place(play.cell, tile) catch _ { return none }
  Turn { play, tile, before: @village, after, moves }
}

pub fn Game.play(edit self, play: Play) -> Turn? {
  claim identical(result, old @forecast(play))
  claim if result is none { identical(self, old self) }
  claim if result is some(turn) {
    identical(@village, turn.after)
      and @turns_left == old @turns_left - 1
      and @longest_chain == max(old @longest_chain, turn.moves.size)
  }

  turn = try @forecast(play)
  @village = turn.after
  @turns_left -= 1
  @turns.push(turn)
  @longest_chain = max(@longest_chain, turn.moves.size)
  @joy += turn.joy()
  if @deck.is_empty() { _ = @hand.remove(play.card) } else { @hand[play.card] = @deck.remove(0) }
  turn
}

// Where a piece would start the longest chain, if it would start one anywhere. Of cells that are
// as good, the nearest to the first mover is the easiest to understand.
pub fn Game.best_cell(self, card: Size) -> Cell? {
  options = grid.cells.filter_map(cell => @forecast(Play { card, cell }))
  best = try options.filter(turn => not turn.moves.is_empty()).max_by(turn => {
    first_mover = turn.before.crabs[turn.moves[0].crab]
    (turn.moves.size, -grid.distance(first_mover.home, turn.play.cell))
  })

  best.play.cell
}
