// Who takes a vacant shell, and who takes the one that they leave.
import ./beach { Beach, ShellSize }
import ./grid { Cell, column, row }
import ./walking { can_reach, steps_from, walking_distance }

pub const tightest_squeeze = 6

pub type Squeeze = Int where 0 <= it <= tightest_squeeze

// A crab molts to fill each shell that it takes, so its size is its shell's. All that it grows
// after that is squeeze.
pub data Crab { home: Cell, size: ShellSize, squeeze: Squeeze = 0 }

// A crab's place in the list of crabs, which is in the order that they came ashore.
pub type CrabId = Size

pub data Shell { cell: Cell, size: ShellSize }

// `line` is everyone who lined up for the shell, including the crab that got it.
pub data Move { crab: CrabId, into: Shell, line: List<CrabId> }

pub fn Crab.shell(self) -> Shell { Shell { cell: @home, size: @size } }

spec fn may_take(crab: Crab, shell: Shell, beach: Beach) -> Bool {
  crab.size < shell.size and can_reach(beach, crab.home, shell.cell)
}

// Whether `a` is bigger than `b`, or else nearer the sea, or else no farther right.
spec fn has_precedence(a: Crab, b: Crab) -> Bool {
  if a.size != b.size { return a.size > b.size }
  if row(a.home) != row(b.home) { return row(a.home) < row(b.home) }
  column(a.home) <= column(b.home)
}

// The line has each crab that can reach the shell and fit inside, just once, with the biggest
// first.
spec fn is_line(line: [CrabId], shell: Shell, beach: Beach, crabs: [Crab]) -> Bool {
  (every id in line { id < crabs.size and may_take(crabs[id], shell, beach) })
    and (every id in 0..crabs.size {
      if may_take(crabs[id], shell, beach) { line.has(id) }
    })
    and every behind in 0..line.size {
      every ahead in 0..behind {
        line[ahead] != line[behind] and has_precedence(crabs[line[ahead]], crabs[line[behind]])
      }
    }
}

pub fn line_up(beach: Beach, crabs: [Crab], shell: Shell) -> List<CrabId> {
  claim is_line(result, shell, beach, crabs)

  steps = steps_from(beach, shell.cell)
  var line = List<CrabId>()
  for id, crab in crabs {
    invariant every other in line { other < id and may_take(crabs[other], shell, beach) }
    invariant every other in 0..id {
      if may_take(crabs[other], shell, beach) { line.has(other) }
    }

    invariant every behind in 0..line.size {
      every ahead in 0..behind { line[ahead] < line[behind] }
    }

    if crab.size < shell.size and steps[crab.home] <= walking_distance { line.push(id) }
  }

  line.sorted_by(id => (-crabs[id].size, crabs[id].home))
}

// A tie goes to whoever is ahead in the line.
fn most_cramped(crabs: [Crab], line: [CrabId]) -> CrabId? { line.max_by(id => crabs[id].squeeze) }

// Whom the mover cuts in ahead of, if it beats a bigger crab.
pub fn Move.passed_over(self, crabs: [Crab]) -> CrabId? {
  require @crab < crabs.size and @line.all(id => id < crabs.size)
  claim (result is none) == every id in @line { crabs[id].size <= crabs[@crab].size }

  // That's the biggest in the line, or the first by rows of those.
  claim if result is some(bigger) {
    @line.has(bigger) and every id in @line { has_precedence(crabs[bigger], crabs[id]) }
  }

  front = try @line.min_by(id => (-crabs[id].size, crabs[id].home))
  if crabs[front].size > crabs[@crab].size { front } else { none }
}

// The shell that's vacant once `moves` have been made, if `first` was vacant before them.
pub spec fn left_vacant(crabs: [Crab], first: Shell, moves: [Move]) -> Shell {
  if moves.last() is some(move) { crabs[move.crab].shell() } else { first }
}

// The more cramped crab wins, and a tie goes by size and then by home.
spec fn wins_over(a: Crab, b: Crab) -> Bool {
  a.squeeze > b.squeeze or (a.squeeze == b.squeeze and has_precedence(a, b))
}

pub spec fn is_fair(move: Move, beach: Beach, crabs: [Crab]) -> Bool {
  move.crab < crabs.size and may_take(crabs[move.crab], move.into, beach) and every other in crabs {
    if may_take(other, move.into, beach) { wins_over(crabs[move.crab], other) }
  }
}

// The crabs that may take a shell line up for it, and the most cramped gets it. Each move is into
// the shell that the last one left, and the chain doesn't stop while anyone could move.
pub spec fn is_chain(moves: [Move], beach: Beach, crabs: [Crab], first: Shell) -> Bool {
  (every move in moves { is_line(move.line, move.into, beach, crabs) })
    and (every i in 0..moves.size { is_fair(moves[i], beach, crabs) })
    and (every i in 0..moves.size { moves[i].into == left_vacant(crabs, first, moves[..i]) })
    and every crab in crabs { not may_take(crab, left_vacant(crabs, first, moves), beach) }
}

pub spec fn nobody_moves_twice(moves: [Move]) -> Bool {
  every later in 0..moves.size {
    every earlier in 0..later { moves[earlier].crab != moves[later].crab }
  }
}

// The vacancies only get smaller, so a crab that has moved fits no later one, even at its old size.
// That's why the whole chain can be worked out before anyone moves.
pub fn find_chain(beach: Beach, crabs: [Crab], first: Shell) -> List<Move> {
  claim is_chain(result, beach, crabs, first)
  claim nobody_moves_twice(result)

  var moves = List<Move>(), vacant = first
  loop {
    decreases vacant.size
    invariant every i in 0..moves.size { is_fair(moves[i], beach, crabs) }
    invariant vacant == left_vacant(crabs, first, moves)
    invariant moves.size + vacant.size <= first.size
    invariant every move in moves { crabs[move.crab].size >= vacant.size }

    // The next mover is smaller than the vacancy, so it can't be one of those.
    invariant nobody_moves_twice(moves)

    line = line_up(beach, crabs, vacant)
    crab = most_cramped(crabs, line) else return moves
    moves.push(Move { crab, into: vacant, line })
    vacant = crabs[crab].shell()
  }
}
