import test_tabs { css, open_blank_tab, wait }
import ./helpers { cell_at, held, on_cell, open_muted, pieces, play_at, score }

with test_tabs

// Saved games and shared links rely on a beach's number always giving the same deal.
test "beach 1 has its own village and pieces" {
  tab = open_muted("/?beach=1")
  expect tab.count(css(".board .crab")) == 9
  expect tab.texts(css(".scenery .seashell")).join(" ") == "1 2 3 4 1 2 5 3 6"
  expect pieces(tab) == "Top shell 5, Top shell 6, Whelk 7, Top shell 4"
  expect [2, 3, 4].map(n => tab.attribute(css(".coming:nth-child({n})"), "aria-label") else "")
    == ["Lane", "Winkle 3", "Lane"]
  expect score(tab) == "0 0 24"
}

test "a shell rehouses the street, and Undo puts everything back" {
  tab = open_muted("/?beach=1")
  expect tab.is_disabled("Undo")
  tab.click("Piece 3: Whelk 7")
  play_at(tab, cell_at(4, 5))
  expect score(tab) == "4 64 23"
  expect on_cell(tab, cell_at(4, 5)) == "Pip, size 7, squeeze 1"
  expect on_cell(tab, cell_at(5, 1)) == "Fig, size 1, squeeze 1"
  expect pieces(tab) == "Top shell 5, Top shell 6, Lane, Top shell 4"

  tab.click("Piece 1: Top shell 5")
  tab.click("Undo")
  expect score(tab) == "0 0 24" and held(tab) == "Whelk 7"
  expect on_cell(tab, cell_at(4, 5)) == "Open sand"
    and on_cell(tab, cell_at(4, 4)) == "Pip, size 4, squeeze 5"
}

test "a click on a crab or a rock costs nothing" {
  tab = open_muted("/?beach=1")
  play_at(tab, cell_at(4, 4))
  play_at(tab, cell_at(5, 7))
  expect score(tab) == "0 0 24"
}

test "the beach and the hand fit on a phone together" {
  tab = open_muted("/?beach=1")
  tab.resize(360, 640)
  hand = tab.bounding_box(css(".pieces"))
  expect not tab.overflows_horizontally(css("html")) and hand.y + hand.height <= 640.0
}

test "after any clicking about, there are as many crabs as shells" {
  set_time_limit(120s)
  tab = open_muted(each("/?beach=1", "/?puzzle=3"))
  tab.run_random_steps(60)
  wait(20s)
  expect tab.count(css(".board .crab")) == tab.count(css(".scenery .seashell"))
}

test "on a phone on its side, the whole beach and the hand show without scrolling" {
  set_time_limit(120s)
  tab = open_blank_tab()
  tab.add_touch_screen()
  (width, height) = each((800, 390), (844, 390), (667, 375))
  tab.resize(width, height)
  for address in ["/?beach=20270928", "/?puzzle=2", "/?puzzle=6"] {
    tab.visit(address)
    tab.tap(css(".hand .end"))
    header = tab.bounding_box(css(".sea"))
    for box in tab.bounding_boxes(css(".cell, .hand button, .scoreboard")) {
      expect box.x >= 0.0 and box.x + box.width <= F64(width)
      expect box.y >= header.height and box.y + box.height <= F64(height)
    }

    expect header.y == 0.0 and tab.bounding_box(css(".page")).height == F64(height)
    expect not tab.bounding_box(css(".board")).overlaps(tab.bounding_box(css(".panel")))
  }
}
