// The beach and its crabs, and what one turn does to them.
import ./beach { Beach, Tile, bare_beach, growth }
import ./chain {
  Crab, Move, Shell, Squeeze, find_chain, is_chain, left_vacant, nobody_moves_twice,
  tightest_squeeze,
}
import ./grid { Cell }

pub type Village { pub readonly beach: Beach, pub readonly crabs: List<Crab> }
  // A crab has just one home, so this says that every crab has exactly one shell.
  claim all_have_shells(@beach, @crabs)
  // No shell has two owners.
  claim none_share(@crabs)
  // No shell is left empty between turns.
  claim every cell: Cell {
    if @beach[cell] is :shell(_) { is_lived_in(cell, @crabs) }
  }

pub data Occupied { cell: Cell }

spec fn all_have_shells(beach: Beach, crabs: [Crab]) -> Bool {
  every crab in crabs { beach[crab.home] == Tile.shell(crab.size) }
}

spec fn none_share(crabs: [Crab]) -> Bool {
  every a in 0..crabs.size {
    every b in 0..crabs.size { a == b or crabs[a].home != crabs[b].home }
  }
}

spec fn is_lived_in(cell: Cell, crabs: [Crab]) -> Bool {
  any crab in crabs { crab.home == cell }
}

pub fn Village.new() -> Village { Village { beach: bare_beach(), crabs: [] } }

pub fn Village.is_open(self, cell: Cell) -> Bool { @beach[cell] == :sand }

pub fn Village.resident(self, cell: Cell) -> chain.CrabId? {
  @crabs.find_where(crab => crab.home == cell)
}

// Lays out part of a village before play begins. A shell comes with a crab in it.
pub fn Village.lay(edit self, cell: Cell, tile: Tile, squeeze: Squeeze = 1) {
  if not @is_open(cell) { fail Occupied { cell } }
  @beach[cell] = tile
  if tile is :shell(size) { @crabs.push(Crab { home: cell, size, squeeze }) }
}

// Plays a whole turn: the tile is set down, a shell starts its chain, and then everyone grows.
pub fn Village.place(edit self, cell: Cell, tile: Tile) -> List<Move> {
  claim succeeds == old @is_open(cell)
  claim if fails { identical(self, old self) }
  claim if succeeds { @beach[cell] == tile }
  claim every other: Cell { other == cell or @beach[other] == old @beach[other] }
  claim if succeeds and tile is :shell(size) {
    is_chain(result, @beach, old @crabs, Shell { cell, size })
  }

  claim if succeeds and tile is not :shell(_) { result.is_empty() }
  claim if succeeds { have_moved(@crabs, old @crabs, result) }
  claim if succeeds { have_grown(@crabs, old @crabs, result, @beach) }

  // Each shell brings just one newcomer, who takes the shell that ends the chain.
  claim if succeeds {
    @crabs.size == old @crabs.size + if tile is :shell(_) { 1 } else { 0 }
  }

  claim if succeeds and tile is :shell(size) {
    @crabs[old @crabs.size].shell() == left_vacant(old @crabs, Shell { cell, size }, result)
  }

  // Whatever the rules say, nobody may be driven off the beach or end up in a smaller shell.
  claim @crabs.size >= old @crabs.size
  claim every id, crab in old @crabs { @crabs[id].size >= crab.size }

  // There's no more than a crab to a cell, so there's always room in the list for a newcomer.
  proof pigeonhole_in_range(@crabs, crab => Int(crab.home), 0, grid.cell_count)

  if not @is_open(cell) { fail Occupied { cell } }
  @beach[cell] = tile
  var moves = List<Move>()
  if tile is :shell(size) {
    moves = find_chain(@beach, @crabs, Shell { cell, size })
    rehouse(edit @crabs, @beach, Shell { cell, size }, moves)
  }

  grow(edit @crabs, @beach)
  moves
}

// Each crab in the chain has moved once, into the shell that it won, and nobody else has moved.
pub spec fn have_moved(after: [Crab], before: [Crab], moves: [Move]) -> Bool {
  after.size >= before.size
    and (every move in moves {
      move.crab < before.size and after[move.crab].shell() == move.into
    })
    and nobody_moves_twice(moves)
    and every id in 0..before.size {
      after[id].shell() == before[id].shell() or any move in moves { move.crab == id }
    }
}

// A crab that has just moved or come ashore starts from no squeeze, and any other keeps what it
// had.
spec fn squeeze_kept(id: Int, before: [Crab], moves: [Move]) -> Int {
  if not 0 <= id < before.size or any move in moves { move.crab == id } { return 0 }
  before[id].squeeze
}

// Every crab has grown by what its home now gives it, up to a squeeze of 6.
pub spec fn have_grown(after: [Crab], before: [Crab], moves: [Move], beach: Beach) -> Bool {
  every id, crab in after {
    crab.squeeze == min(squeeze_kept(id, before, moves) + growth(beach, crab.home), 6)
  }
}

// Makes the moves. The shell that nobody can use then goes to a newcomer from the sea.
fn rehouse(edit crabs: List<Crab>, beach: Beach, first: Shell, moves: [Move]) {
  proved require all_have_shells(beach, crabs) and none_share(crabs)
  proved require beach[first.cell] == Tile.shell(first.size)
  proved require every crab in crabs { crab.home != first.cell }
  proved require is_chain(moves, beach, crabs, first)
  proved require nobody_moves_twice(moves) and crabs.size <= grid.cell_count
  claim all_have_shells(beach, crabs) and none_share(crabs)
  claim have_moved(crabs, old crabs, moves)
  claim every id, crab in crabs { crab.squeeze == squeeze_kept(id, old crabs, moves) }
  claim crabs.size == old crabs.size + 1
  claim crabs[old crabs.size].shell() == left_vacant(old crabs, first, moves)
  claim every cell: Cell {
    if cell == first.cell or is_lived_in(cell, old crabs) { is_lived_in(cell, crabs) }
  }

  spec before = crabs
  var vacant = first
  for done, move in moves {
    invariant crabs.size == before.size and have_moved(crabs, before, moves[..done])
    invariant vacant == left_vacant(before, first, moves[..done])

    // The next shell really is empty, which is why no move gives it a second owner.
    invariant every crab in crabs { crab.home != vacant.cell }

    vacant = crabs[move.crab].shell()
    crabs[move.crab] = Crab { home: move.into.cell, size: move.into.size }
  }

  crabs.push(Crab { home: vacant.cell, size: vacant.size })
}

fn grow(edit crabs: List<Crab>, beach: Beach) {
  claim crabs.size == old crabs.size
  claim every id, crab in old crabs { crabs[id].shell() == crab.shell() }
  claim every id, crab in old crabs {
    crabs[id].squeeze == min(crab.squeeze + growth(beach, crab.home), tightest_squeeze)
  }

  for edit crab in crabs {
    crab.squeeze = min(crab.squeeze + growth(beach, crab.home), tightest_squeeze)
  }
}
