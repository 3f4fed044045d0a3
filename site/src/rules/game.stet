// A game: the village, the pieces that are dealt, and the score.
import json { Json }
import ./beach { Tile }
import ./chain { Move, Shell, is_chain, left_vacant }
import ./grid { Cell }
import ./village { Village, have_grown, have_moved }

const hand_size = 4

// `card` is a place in the hand.
pub data Play { card: Size, cell: Cell }
pub Play is Json

// All that a play did, or would do.
pub type Turn {
  pub readonly play: Play,
  pub readonly tile: Tile,
  pub readonly before: Village,
  pub readonly after: Village,
  pub readonly moves: List<Move>,
}
  claim follows_the_rules(self)

// How much squeeze the chain relieves.
pub fn Turn.relief(self) -> Int { @moves.sum(move => Int(@before.crabs[move.crab].squeeze)) }

pub fn Turn.joy(self) -> Int { @moves.size * @relief() }

// The piece is set down, a shell starts its chain and brings a newcomer, and then everyone grows.
spec fn follows_the_rules(turn: Turn) -> Bool {
  (before, after, cell) = (turn.before, turn.after, turn.play.cell)
  after.beach[cell] == turn.tile
    and (every other: Cell { other == cell or after.beach[other] == before.beach[other] })
    and have_moved(after.crabs, before.crabs, turn.moves)
    and have_grown(after.crabs, before.crabs, turn.moves, after.beach)
    and if turn.tile is :shell(size) {
      is_chain(turn.moves, after.beach, before.crabs, Shell { cell, size })
        and after.crabs.size == before.crabs.size + 1
        and after.crabs[before.crabs.size].shell()
          == left_vacant(before.crabs, Shell { cell, size }, turn.moves)
    } else {
      turn.moves.is_empty() and after.crabs.size == before.crabs.size
    }
}

pub type Game {
  pub readonly village: Village,
  pub readonly hand: List<Tile>,
  pub readonly deck: List<Tile>,
  pub readonly turns_left: Size,
  pub readonly turns: List<Turn> = [],
  pub readonly longest_chain: Size = 0,
  pub readonly joy: Int = 0,
}
  // The longest chain is one that was really played.
  claim every turn in @turns { turn.moves.size <= @longest_chain }
  claim @longest_chain == 0 or any turn in @turns { turn.moves.size == @longest_chain }
  // Nobody is left with a turn and no piece, or short of a piece that the deck could supply.
  claim @turns_left <= @hand.size + @deck.size
  claim @hand.size == 4 or (@hand.size < 4 and @deck.is_empty())

pub fn Game.new(take village: Village, pieces: [Tile], turns: Size) -> Game {
  require turns <= pieces.size
  claim result.hand + result.deck == pieces and result.turns_left == turns
  claim result.turns.is_empty() and result.longest_chain == 0 and result.joy == 0

  held = min(hand_size, pieces.size)
  Game { village, hand: pieces[..held], deck: pieces[held..], turns_left: turns }
}

pub fn Game.is_over(self) -> Bool { @turns_left == 0 }

pub fn Game.plays(self) -> List<Play> { @turns.map(turn => turn.play) }

// What a play would do, or none if it isn't allowed.
pub fn Game.forecast(self, play: Play) -> Turn? {
  claim (result is none)
    == (@is_over() or play.card >= @hand.size or not @village.is_open(play.cell))
  claim if result is some(turn) {
    turn.play == play and turn.tile == @hand[play.card] and identical(turn.before, @village)
  }

  claim terminates
  claim never panics

  if @is_over() { return none }
  tile = try @hand.get(play.card)
  var after = @village
  moves = after.place(play.cell, tile) catch _ { return none }
  Turn { play, tile, before: @village, after, moves }
}

pub fn Game.play(edit self, play: Play) -> Turn? {
  claim identical(result, old @forecast(play))
  claim if result is none { identical(self, old self) }
  claim if result is some(turn) {
    identical(@village, turn.after)
      and @turns_left == old @turns_left - 1
      and @longest_chain == max(old @longest_chain, turn.moves.size)
      and identical(@turns, old @turns + [turn])
  }

  // A chain earns its length times the squeeze that its crabs had before they moved.
  claim if result is some(turn) {
    @joy
      == old @joy
        + turn.moves.size * turn.moves.sum(move => Int((old @village).crabs[move.crab].squeeze))
  }

  // The top of the deck takes the played piece's place, and the other pieces keep their order.
  spec drawn = min(1, old @deck.size)
  claim if result is not none {
    @hand == (old @hand)[..play.card] + (old @deck)[..drawn] + (old @hand)[play.card + 1..]
      and @deck == (old @deck)[drawn..]
  }

  turn = try @forecast(play)
  @village = turn.after
  @turns_left -= 1
  @turns.push(turn)
  @longest_chain = max(@longest_chain, turn.moves.size)
  @joy += turn.joy()
  if @deck.is_empty() { _ = @hand.remove(play.card) } else { @hand[play.card] = @deck.remove(0) }
  turn
}

pub spec fn Game.chain_from(self, card: Size, cell: Cell) -> Int {
  @forecast(Play { card, cell })?.moves.size else 0
}

// Where a piece would start the longest chain, if it would start one anywhere. Of cells that are
// as good, the nearest to the first mover is the easiest to understand.
pub fn Game.best_cell(self, card: Size) -> Cell? {
  claim if result is some(best) { @chain_from(card, best) > 0 }
  claim every cell: Cell {
    @chain_from(card, cell) <= if result is some(best) { @chain_from(card, best) } else { 0 }
  }

  options = grid.cells.filter_map(cell => @forecast(Play { card, cell }))
  prove every cell: Cell { grid.cells[cell] == cell }
  prove every cell: Cell {
    if @forecast(Play { card, cell }) is some(turn) {
      any option in options { identical(option, turn) }
    }
  }

  prove every turn in options { @chain_from(card, turn.play.cell) == turn.moves.size }
  best = try options.filter(turn => not turn.moves.is_empty()).max_by(turn => {
    first_mover = turn.before.crabs[turn.moves[0].crab]
    (turn.moves.size, -grid.distance(first_mover.home, turn.play.cell))
  })

  best.play.cell
}
