import test_tabs { css }
import ../helpers { open_muted, play_at, red_dots }
import ../rules/grid { Cell }

with test_tabs

test "each crab's dots show its squeeze, and those beside weed fill faster" {
  tab = open_muted("/?puzzle=5")
  homes: List<Cell> = [18, 23, 24, 25, 26]
  expect homes.map(home => red_dots(tab, home)) == [3, 4, 3, 2, 2]
  play_at(tab, 33)
  expect homes.map(home => red_dots(tab, home)) == [4, 5, 4, 5, 5]
}

test "lanes are joined to each other and to the shells beside them, and to nothing else" {
  tab = open_muted("/?puzzle=3")
  play_at(tab, 17)
  play_at(tab, 18)
  path = tab.attribute(css(".scenery .paving"), "d") else ""
  joins = path.split('M').list().filter(piece => piece.has('L'))
  expect joins == ["310.0 241.0L210.0 241.0", "310.0 241.0L410.0 241.0"]
}
