import test_tabs { css }
import ../helpers { cell_at, cell_button, open_muted, play_at, red_dots }
import ../rules/grid { Cell }

with test_tabs

fn scenery_at(cell: Cell) -> Text { ".scenery [transform='{center(cell).translate()}']" }

test "each crab's dots show its squeeze, and those beside weed fill faster" {
  tab = open_muted("/?puzzle=5")
  homes: List<Cell> = [cell_at(3, 4), cell_at(4, 2), cell_at(4, 3), cell_at(4, 4), cell_at(4, 5)]
  expect homes.map(home => red_dots(tab, home)) == [3, 4, 3, 2, 2]
  play_at(tab, cell_at(5, 4))
  expect homes.map(home => red_dots(tab, home)) == [4, 5, 4, 5, 5]
}

test "lanes are joined to each other and to the shells beside them, and to nothing else" {
  tab = open_muted("/?puzzle=3")
  play_at(tab, cell_at(3, 3))
  play_at(tab, cell_at(3, 4))
  path = tab.attribute(css(".scenery .paving"), "d") else ""
  joins = path.split('M').list().filter(piece => piece.has('L'))
  expect joins == ["310.0 241.0L210.0 241.0", "310.0 241.0L410.0 241.0"]
}

test "on the screen, cells that touch are next to each other, and the sea is at the top" {
  for a in grid.cells {
    for b in grid.cells.filter(cell => cell > a) {
      (first, second) = (center(a), center(b))
      expect grid.touches(a, b) == (first.distance_to(second) < 110.0)
      expect first.y < second.y or (first.y == second.y and first.x < second.x)
    }
  }
}

test "each shell, rock, pool and weed is drawn on its own cell, and each crab on its shell" {
  tab = open_muted("/?puzzle=1")
  play_at(tab, cell_at(3, 2))
  things: List<(Cell, Text)> = [
    (cell_at(1, 6), ".rock"), (cell_at(2, 7), ".rock"), (cell_at(6, 2), ".rock"),
    (cell_at(5, 4), ".weed"), (cell_at(6, 6), ".pool"),
  ]
  for (cell, kind) in things { expect tab.count(css("{scenery_at(cell)} {kind}")) == 1 }
  homes: List<Cell> = [cell_at(3, 2), cell_at(3, 3), cell_at(4, 4), cell_at(4, 5), cell_at(3, 5)]
  expect homes.flat_map(home => tab.texts(css("{scenery_at(home)} .seashell")))
    == ["5", "4", "3", "2", "1"]
  expect homes.map(home => red_dots(tab, home)) == [1, 1, 3, 4, 1]
  expect tab.count(css(".scenery .dropped")) == 10
}

test "a screen reader is told each cell's row, and its place in the row" {
  tab = open_muted("/?puzzle=1")

  // These are the numbers that a save has for its cells.
  expect [0, 5, 7, 14, 17, 33, 42, 51].map(cell => tab.name_of(cell_button(cell))) == [
    "Row 1, cell 1: Open sand",
    "Row 1, cell 6: Rock",
    "Row 2, cell 1: Open sand",
    "Row 2, cell 8: Open sand",
    "Row 3, cell 3: Pip, size 4, squeeze 4",
    "Row 5, cell 4: Weed",
    "Row 6, cell 6: Pool",
    "Row 7, cell 7: Open sand",
  ]
}
