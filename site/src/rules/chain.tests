import ./beach { bare_beach }

// Each resident is a home, a size and a squeeze.
fn chain_among(residents: [(Cell, ShellSize, Squeeze)], cell: Cell, size: ShellSize) -> List<Move> {
  crabs = residents.map(it => Crab { home: it.0, size: it.1, squeeze: it.2 })
  var beach = bare_beach()
  for crab in crabs { beach[crab.home] = :shell(crab.size) }
  beach[cell] = :shell(size)
  find_chain(beach, crabs, Shell { cell, size })
}

fn movers(moves: [Move]) -> List<CrabId> { moves.map(move => move.crab) }

test "one shell rehouses a whole street" {
  moves = chain_among([(23, 4, 1), (24, 3, 2), (25, 2, 3), (26, 1, 4)], 22, 5)
  expect movers(moves) == [0, 1, 2, 3]
  expect moves.map(move => (move.into.cell, move.into.size)) == [(22, 5), (23, 4), (24, 3), (25, 2)]
}

test "the line is by size, but the most cramped crab gets the shell" {
  [move] = chain_among([(17, 1, 5), (19, 4, 4), (10, 2, 1)], 18, 5) else panic("not one move")
  expect move.line == [1, 2, 0] and move.crab == 0
}

test "a long line is by size too, and then starts from the sea and from the left" {
  crowd: List<(Cell, ShellSize, Squeeze)> = [
    (26, 3, 1), (10, 1, 1), (19, 3, 1), (25, 7, 1), (17, 3, 1), (11, 5, 1),
  ]
  expect chain_among(crowd, 18, 8)[0].line == [3, 5, 4, 2, 0, 1]
}

test "a tie goes to the bigger crab, and then to the one nearer the sea, or farther left" {
  expect movers(chain_among([(17, 1, 6), (19, 4, 6)], 18, 5)) == [1]
  expect movers(chain_among([(17, 4, 6), (11, 4, 6)], 18, 5)) == [1]
  expect movers(chain_among([(20, 4, 6), (17, 4, 6)], 18, 5)) == [1]
}

test "a crab that doesn't fit or can't reach is passed over, however cramped" {
  expect movers(chain_among([(17, 5, 6), (10, 6, 6), (21, 4, 6), (25, 1, 1)], 18, 5)) == [3]
}

test "an empty beach has no chain" { expect chain_among([], 18, 12).is_empty() }

fn first_passed_over(residents: [(Cell, ShellSize, Squeeze)]) -> CrabId? {
  crabs = residents.map(it => Crab { home: it.0, size: it.1, squeeze: it.2 })
  chain_among(residents, 18, 8)[0].passed_over(crabs)
}

test "a crab cuts in ahead of the biggest that it beats, or the first by rows of those" {
  expect first_passed_over([(17, 1, 6), (10, 3, 1), (25, 4, 1), (19, 4, 1)]) == 3
}

test "beating a crab of the same size, or a smaller one, isn't cutting in" {
  expect first_passed_over([(17, 4, 1), (19, 4, 6), (10, 2, 5)]) is none
}
