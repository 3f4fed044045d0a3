// What the page calls things.
import ./board/tile_art { species }
import ./rules/beach { Tile }
import ./rules/chain { CrabId }
import ./rules/grid { Cell, column, row }
import ./rules/village { Village }

const names: List<Text> = [
  "Pip", "Mabel", "Otto", "Nori", "Basil", "Pearl", "Gus", "Dot", "Claude", "Fig", "Ida", "Monty",
  "Olive", "Ziggy", "Bea", "Rufus", "Hazel", "Kip", "Lulu", "Ernie", "Tess", "Wally", "Juno",
  "Sid", "Vera",
]

pub fn crab_name(id: CrabId) -> Text { names[id % names.size] }

pub fn tile_name(tile: Tile) -> Text {
  match tile {
    :sand => "Open sand"
    :rock => "Rock"
    :lane => "Lane"
    :pool => "Pool"
    :weed => "Weed"
    :shell(size) => "{species(size).title} {size}"
  }
}

pub fn cell_label(village: Village, cell: Cell) -> Text {
  place = "Row {row(cell) + 1}, cell {column(cell) / 2 + 1}"
  id = village.resident(cell) else return "{place}: {tile_name(village.beach[cell])}"
  crab = village.crabs[id]
  "{place}: {crab_name(id)}, size {crab.size}, squeeze {crab.squeeze}"
}
