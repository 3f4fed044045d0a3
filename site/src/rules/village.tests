import random
import ./grid { cells, distance, touches }

fn street() -> Village {
  var village = Village()
  village.lay(23, :shell(3), squeeze: 4)
  village.lay(24, :shell(2), squeeze: 5)
  village
}

fn residents(village: Village) -> List<(Int, Int, Int)> {
  village.crabs.map(crab => (Int(crab.home), Int(crab.size), Int(crab.squeeze)))
}

test "the street moves up, and a newcomer takes the shell that's left" {
  var village = street()
  expect village.place(22, :shell(5)).size == 2
  expect residents(village) == [(22, 5, 1), (23, 3, 1), (24, 2, 1)]
}

test "a shell that nobody can use goes straight to a newcomer" {
  var village = street()
  expect village.place(22, :shell(3)).is_empty()
  expect residents(village) == [(23, 3, 5), (24, 2, 6), (22, 3, 1)]
}

test "weed feeds on the turn that it's set down, up to the tightest squeeze" {
  var village = street()
  expect village.place(22, :weed).is_empty()
  expect residents(village) == [(23, 3, 6), (24, 2, 6)]
}

test "nothing can be set on top of something else" {
  var village = street()
  expect village.place(23, :pool) fails Occupied { cell: 23 }
  expect village.lay(23, :shell(1)) fails Occupied { cell: 23 }
}

// The rest of this file is a plain model of a turn, which moves one crab at a time.

// A way may have any number of lanes, and one cell of bare sand.
fn has_way(beach: Beach, trail: [Cell], goal: Cell) -> Bool {
  here = trail[trail.size - 1]
  if touches(here, goal) { return true }
  has_crossed_sand = trail.any(cell => beach[cell] == :sand)
  cells.any(next => {
    is_passable = beach[next] == :lane or (beach[next] == :sand and not has_crossed_sand)
    is_passable
      and touches(here, next)
      and not trail.has(next)
      and has_way(beach, trail + [next], goal)
  })
}

fn rank(crab: Crab) -> (Int, Int, Int) { (crab.squeeze, crab.size, -crab.home) }

fn model_chain(edit crabs: List<Crab>, beach: Beach, vacancy: Cell) {
  :shell(size) = beach[vacancy] else return
  var winner: Int? = none
  for id, crab in crabs {
    if crab.size >= size or not has_way(beach, [crab.home], vacancy) { continue }
    if winner is some(best) and rank(crabs[best]) > rank(crab) { continue }
    winner = id
  }

  id = winner else {
    crabs.push(Crab { home: vacancy, size })
    return
  }

  left = replace(edit crabs[id], Crab { home: vacancy, size })
  model_chain(edit crabs, beach, left.home)
}

fn model_growth(edit crabs: List<Crab>, beach: Beach) {
  for edit crab in crabs {
    weeds = cells.count(cell => beach[cell] == :weed and touches(cell, crab.home))
    pools = cells.count(cell => beach[cell] == :pool and distance(cell, crab.home) <= 2)
    crab.squeeze = min(6, crab.squeeze + 1 + 2 * weeds + pools)
  }
}

test "filling the whole beach matches the model at every turn" (seed: u32) {
  var rng = random.new(seed), village = Village(), crabs = List<Crab>()
  for cell in rng.sample(cells, cells.size) {
    tile: Tile = match rng.below(10) {
      0 | 1 => :lane
      2 => :weed
      3 => :pool
      else => :shell(1 + rng.below(12))
    }

    _ = village.place(cell, tile)
    model_chain(edit crabs, village.beach, cell)
    model_growth(edit crabs, village.beach)
    expect village.crabs == crabs
  }
}
