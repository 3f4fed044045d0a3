// What lies on each cell of the beach, and how well it feeds the crabs.
import ./grid { Cell, cell_count, cells, distance }

pub const largest_shell = 12

pub type ShellSize = Int where 1 <= it <= largest_shell

// A shell is a house. It stays where it was set, and the crabs move from one to another.
pub type Tile = sand | rock | lane | pool | weed | shell(ShellSize)

pub type Beach = List<Tile> where it.size == cell_count

pub fn bare_beach() -> Beach { List.filled(cell_count, Tile.sand) }

// What a tile adds to the growth of a crab that lives `away` cells from it.
pub table food(tile: Tile, away: Int) -> Size {
  :weed | 1     => 2
  :pool | 1..=2 => 1
  _     | _     => 0
}

// How many cells of this kind are near `home`, not counting `home` itself.
spec fn count_near(beach: Beach, kind: Tile, home: Cell, within: Int) -> Int {
  cells.count(cell => beach[cell] == kind and 1 <= distance(cell, home) <= within)
}

// How much a crab that lives at `home` grows in a turn.
pub fn growth(beach: Beach, home: Cell) -> Int {
  claim result == 1 + 2 * count_near(beach, :weed, home, 1) + count_near(beach, :pool, home, 2)
  claim result >= 1

  1 + cells.sum(cell => Int(food(beach[cell], distance(cell, home))))
}
