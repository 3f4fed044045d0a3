// Who is within walking distance of a vacant shell.
import ./beach { Beach, Tile }
import ./grid { Cell, cell_count, neighbor_lists, touches }

pub const walking_distance = 2

const too_far = walking_distance + 1

// The trail starts at the vacancy, and stops just short of the cell that the walk leads to.
pub data Walk { trail: List<Cell>, steps: Size }

table steps_to_cross(tile: Tile) -> Size {
  :lane => 0
  :sand => 1
  else  => too_far
}

// The vacancy itself is always one step.
fn toll(beach: Beach, vacancy: Cell, cell: Cell) -> Int {
  if cell == vacancy { 1 } else { steps_to_cross(beach[cell]) }
}

// Whether `trail` goes from `start` to a neighbor of `end`, by cells that touch.
pub spec fn leads(trail: [Cell], start: Cell, end: Cell) -> Bool {
  last = trail.last() else return start == end
  touches(last, end) and leads(trail[..trail.size - 1], start, last)
}

pub spec fn steps_along(beach: Beach, vacancy: Cell, trail: [Cell]) -> Int {
  trail.sum(cell => toll(beach, vacancy, cell))
}

// Besides the vacancy, a crab may cross one cell of bare sand, any lanes, and nothing else.
pub spec fn is_walkable(beach: Beach, vacancy: Cell, trail: [Cell]) -> Bool {
  (every cell in trail { cell == vacancy or beach[cell] is :sand | :lane })
    and trail.count(cell => cell == vacancy or beach[cell] == :sand) <= 2
}

spec fn is_real(walk: Walk, beach: Beach, vacancy: Cell, end: Cell) -> Bool {
  leads(walk.trail, vacancy, end) and walk.steps == steps_along(beach, vacancy, walk.trail)
}

// Whether going by way of `from` is no better than the walk that's known to `to`.
spec fn is_no_shortcut(walks: [Walk], beach: Beach, vacancy: Cell, from: Cell, to: Cell) -> Bool {
  require walks.size == cell_count

  not touches(from, to) or walks[to].steps <= walks[from].steps + toll(beach, vacancy, from)
}

// The shortest walk to each cell. One that's out of reach has `too_far` steps.
pub fn walks_from(beach: Beach, vacancy: Cell) -> List<Walk> {
  claim result.size == cell_count and result[vacancy].steps == 0
  claim every end: Cell { result[end].steps <= too_far }
  claim every end: Cell {
    result[end].steps == too_far or is_real(result[end], beach, vacancy, end)
  }

  claim every from: Cell {
    every to: Cell { is_no_shortcut(result, beach, vacancy, from, to) }
  }

  var walks = List.filled(cell_count, Walk { trail: [], steps: too_far })
  walks[vacancy].steps = 0
  loop {
    decreases walks.sum(walk => Int(walk.steps))
    invariant every end: Cell {
      walks[end].steps == too_far or is_real(walks[end], beach, vacancy, end)
    }

    // No trail grows without end, so a claim can count on this returning.
    invariant every end: Cell {
      walks[end].trail.size + walks.sum(walk => Int(walk.steps)) <= too_far * cell_count
    }

    (from, to) = find_shortcut(walks, beach, vacancy) else return walks
    steps = walks[from].steps + toll(beach, vacancy, from)
    walks[to] = Walk { trail: walks[from].trail + [from], steps }
  }
}

fn find_shortcut(walks: [Walk], beach: Beach, vacancy: Cell) -> (Cell, Cell)? {
  require walks.size == cell_count
  proved require every end: Cell { walks[end].steps <= too_far }
  claim if result is some((from, to)) { not is_no_shortcut(walks, beach, vacancy, from, to) }
  claim if result is none {
    every from: Cell {
      every to: Cell { is_no_shortcut(walks, beach, vacancy, from, to) }
    }
  }

  for from in 0..cell_count {
    invariant every done in 0..from {
      every to: Cell { is_no_shortcut(walks, beach, vacancy, done, to) }
    }

    steps = walks[from].steps + toll(beach, vacancy, from)
    if steps >= too_far { continue }
    for to in 0..cell_count {
      invariant every done in 0..to { is_no_shortcut(walks, beach, vacancy, from, done) }

      if steps < walks[to].steps and touches(from, to) { return (from, to) }
    }
  }

  none
}

pub fn can_reach(beach: Beach, home: Cell, vacancy: Cell) -> Bool {
  walks_from(beach, vacancy)[home].steps <= walking_distance
}

// Whether going by way of `from` saves no steps to any of its neighbors.
spec fn is_settled(steps: [Size], beach: Beach, vacancy: Cell, from: Cell) -> Bool {
  require steps.size == cell_count

  every to: Cell {
    if touches(from, to) { steps[to] <= steps[from] + toll(beach, vacancy, from) }
  }
}

// The steps of `walks_from` without its trails, and quick enough to try thousands of chains.
pub fn steps_from(beach: Beach, vacancy: Cell) -> List<Size> {
  claim result.size == cell_count
  claim every home: Cell {
    (result[home] <= walking_distance) == can_reach(beach, home, vacancy)
  }

  spec walks = walks_from(beach, vacancy)
  var steps = List<Size>.filled(cell_count, too_far), pending: List<Cell> = [vacancy]
  steps[vacancy] = 0
  while pending.pop() is some(from) {
    decreases (steps.sum(it => Int(it)), pending.size)
    invariant steps.size == cell_count and steps[vacancy] == 0
    invariant steps.sum(it => Int(it)) + pending.size <= too_far * cell_count
    invariant every cell: Cell { walks[cell].steps <= steps[cell] <= too_far }
    invariant every cell: Cell { pending.has(cell) or is_settled(steps, beach, vacancy, cell) }

    proof grid.neighbors_are_listed(from)
    spec before = steps
    spec waiting = pending
    onward = steps[from] + toll(beach, vacancy, from)
    if onward >= too_far { continue }
    for done, to in neighbor_lists[from] {
      invariant steps.size == cell_count and steps[from] == before[from]
      invariant every cell: Cell { walks[cell].steps <= steps[cell] <= before[cell] }
      invariant every cell: Cell { steps[cell] == before[cell] or pending.has(cell) }
      invariant every cell in waiting { pending.has(cell) }
      invariant every cell in neighbor_lists[from][..done] { steps[cell] <= onward }
      invariant steps.sum(it => Int(it)) + pending.size <= before.sum(it => Int(it)) + waiting.size

      if onward >= steps[to] { continue }
      steps[to] = onward
      pending.push(to)
    }
  }

  prove every home: Cell { steps[home] <= walks[home].steps } by {
    if walks[home].steps < too_far {
      no_trail_is_shorter(steps, beach, vacancy, walks[home].trail, home)
    }
  }

  steps
}

proof fn no_trail_is_shorter(
  steps: [Size],
  beach: Beach,
  vacancy: Cell,
  trail: [Cell],
  home: Cell,
) {
  require steps.size == cell_count and steps[vacancy] == 0 and leads(trail, vacancy, home)
  require every cell: Cell { is_settled(steps, beach, vacancy, cell) }
  claim steps[home] <= steps_along(beach, vacancy, trail)

  if trail.last() is some(last) {
    no_trail_is_shorter(steps, beach, vacancy, trail[..trail.size - 1], last)
  }
}

// The tolls and the walking distance add up to the rule that players are told.
pub proof fn short_means_walkable(beach: Beach, vacancy: Cell, trail: [Cell]) {
  claim (steps_along(beach, vacancy, trail) <= walking_distance)
    == is_walkable(beach, vacancy, trail)
}

// No crab is overlooked, however winding its way is.
pub proof fn every_short_trail_is_found(beach: Beach, vacancy: Cell, trail: [Cell], home: Cell) {
  require leads(trail, vacancy, home) and steps_along(beach, vacancy, trail) <= walking_distance
  claim walks_from(beach, vacancy)[home].steps <= steps_along(beach, vacancy, trail)
  claim can_reach(beach, home, vacancy)

  if trail.last() is some(last) {
    every_short_trail_is_found(beach, vacancy, trail[..trail.size - 1], last)
  }
}

// No crab walks too far, or through something that's in its way.
pub proof fn reaching_takes_a_short_trail(beach: Beach, vacancy: Cell, home: Cell) {
  require can_reach(beach, home, vacancy)

  spec trail = walks_from(beach, vacancy)[home].trail
  claim leads(trail, vacancy, home) and steps_along(beach, vacancy, trail) <= walking_distance
}
