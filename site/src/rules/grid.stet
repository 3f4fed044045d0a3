// The beach is a honeycomb of seven rows, which have seven and eight cells by turns. Cells are
// numbered in reading order, starting from the sea.

pub const cell_count = 52

// Columns are counted in half cells, so that the short rows have the odd ones.
const column_count = 15

pub type Cell = Int where 0 <= it < cell_count

pub const cells: List<Cell> = List.filled_by(cell_count, cell => Cell(cell))

pub fn row(cell: Cell) -> Int { (2 * cell + 1) / column_count }

pub fn column(cell: Cell) -> Int { (2 * cell + 1) % column_count }

// How many cells apart two cells are, as the gull flies.
pub fn distance(a: Cell, b: Cell) -> Int {
  down = (row(a) - row(b)).abs()
  across = (column(a) - column(b)).abs()
  down + max(0, (across - down) / 2)
}

pub fn touches(a: Cell, b: Cell) -> Bool {
  // Cells touch if they're side by side, or half a cell apart in neighboring rows.
  spec down = (row(a) - row(b)).abs()
  spec across = (column(a) - column(b)).abs()
  claim result == ((down == 0 and across == 2) or (down == 1 and across == 1))

  distance(a, b) == 1
}

pub fn neighbors(cell: Cell) -> List<Cell> { cells.filter(other => touches(cell, other)) }

// Each cell's neighbors, worked out once.
pub const neighbor_lists: List<List<Cell>> = cells.map(neighbors)

const are_neighbors_listed: Bool =
  cells.all(a => { cells.all(b => neighbor_lists[a].has(b) == touches(a, b)) })

pub proof fn neighbors_are_listed(cell: Cell) {
  claim every other: Cell { neighbor_lists[cell].has(other) == touches(cell, other) }

  prove are_neighbors_listed
  prove every other: Cell { cells[other] == other }
}

pub type Direction = left | right | up | down

// The next cell that way, or the same one at an edge. No cell is straight above another, so going
// up or down zigzags.
pub fn step(cell: Cell, direction: Direction) -> Cell {
  options = neighbors(cell).filter(next => match direction {
    :left => next == cell - 1
    :right => next == cell + 1
    :up => row(next) < row(cell)
    :down => row(next) > row(cell)
  })

  (if row(cell) % 2 == 0 { options.first() } else { options.last() }) else cell
}
