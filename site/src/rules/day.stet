// Deals a day at the beach. The same number always gives the same village and the same pieces.
// Saved games and shared links rely on that, so a change here changes all of them. That's also
// why it draws only by `below`, `float`, `sample` and `shuffle`, which Stet promises to keep the
// same.
import random { Rng }
import ./beach { ShellSize, Tile }
import ./game { Game }
import ./grid { Cell, cells, column, neighbors, row }
import ./village { Village }

pub const turns_in_a_day = 24

const turns_in_a_tide = 8

// Each tide brings bigger shells, so that a street can go on getting longer.
pub table Tide | shells: List<ShellSize> {
  morning      | [3, 4, 6, 6, 7]
  afternoon    | [5, 7, 8, 8, 9]
  evening      | [9, 10, 10, 11, 12]
}

pub fn tide_after(turns: Size) -> Tide { Tide.all[min(turns / turns_in_a_tide, Tide.all.size - 1)] }

// The size and squeeze of each crab in the street that every village starts with.
const first_street = [(4, 5), (3, 4), (2, 4), (1, 3)]

const scattered: List<Tile> = [
  :shell(1), :shell(2), :shell(3), :shell(5), :shell(6), :pool, :weed, :rock, :rock, :rock,
]

pub fn deal(number: Int) -> Game {
  var rng = random.new(number)
  village = settle(edit rng) catch _ { panic("a cell was used twice") }
  Game(village, shuffled_pieces(edit rng), turns_in_a_day)
}

fn settle(edit rng: Rng) -> Village {
  var village = Village()

  // The street's first cell stays open, for the first shell.
  street = winding_path(edit rng, first_street.size + 1)
  for i, (size, squeeze) in first_street {
    village.lay(street[i + 1], :shell(size), squeeze: squeeze)
  }

  for i, cell in rng.sample(cells.filter(cell => not street.has(cell)), scattered.size) {
    village.lay(cell, scattered[i], squeeze: 1 + rng.below(2))
  }

  village
}

// A path that starts near the middle, heads east or west, and never touches itself.
fn winding_path(edit rng: Rng, length: Size) -> List<Cell> {
  middle = cells.filter(cell => 2 <= row(cell) <= 4 and 6 <= column(cell) <= 8)
  loop {
    heading = if rng.float() < 0.5 { 1 } else { -1 }
    var path = List<Cell>(), choices = middle
    while not choices.is_empty() {
      cell = copy choices[rng.below(choices.size)]
      choices = neighbors(cell).filter(next => {
        (column(next) - column(cell)) * heading > 0 and not path.any(it => grid.touches(it, next))
      })

      path.push(cell)
      if path.size == length { return path }
    }
  }
}

fn shuffled_pieces(edit rng: Rng) -> List<Tile> {
  var pieces: List<Tile> = [:shell(5)]
  for tide in Tide.all {
    var washed_up = tide.shells.map(size => Tile.shell(size)) + [:pool, :weed, :lane]
    if tide != :evening { washed_up.push(:lane) }
    rng.shuffle(edit washed_up)
    pieces.append(washed_up)
  }

  pieces
}
