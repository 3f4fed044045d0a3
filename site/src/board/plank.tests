import test_tabs { css, wait }
import ../helpers { cell_at, click_cell, open_muted }
import ../rules/outlook { played_for }
import ../samples { save_of }

test "a line stands just below its shell, unless someone's at home there" {
  expect places_in_line(26, 2, [32, 35]) == [421.0, 499.0].map(x => Point { x, y: 392.0 })
  expect places_in_line(26, 2, [33, 34]) == [421.0, 499.0].map(x => Point { x, y: 224.0 })
}

test "a line never hides its own shell, and finds any clear row" (vacancy: Cell, clear: Cell) {
  at_home = cells.filter(cell => cell != vacancy and row(cell) != row(clear))
  plank = plank_under(places_in_line(vacancy, each(2, 5, 12), at_home))
  expect not plank.covers(vacancy)
  expect row(vacancy) == row(clear) or not at_home.any(home => plank.covers(home))
}

test "on the page, the plank keeps off a crab who lives below the shell" with test_tabs {
  tab = open_muted("/?puzzle=7")
  tab.click("Piece 3: Conch 10")
  click_cell(tab, cell_at(6, 4))
  wait(600ms)
  plank = tab.bounding_box(css(".plank"))
  at_home = tab.bounding_boxes(css(".board .crab:not(.out)"))
  expect at_home.size == 4 and not at_home.any(crab => crab.overlaps(plank))
}

test "with no clear stretch, whoever is under the plank is drawn over it" with test_tabs {
  tab = open_muted("/?beach=309", saved: save_of(:beach(309), played_for(14, :beach(309), 309)))
  click_cell(tab, cell_at(4, 1))
  wait(600ms)
  plank = tab.bounding_box(css(".plank"))
  under = tab.bounding_boxes(css(".board .crab:not(.out)")).count(crab => crab.overlaps(plank))
  expect under == 1 and tab.count(css(".plank ~ g .seashell")) == under
  expect tab.count(css(".plank ~ .crab")) == tab.count(css(".board .crab"))
}
