import test_tabs { css, open_tab, wait }
import ../helpers { cell_at, click_cell, open_in_show, open_muted, red_dots, score }

with test_tabs

test "the crabs line up by size, move one at a time, and are then counted" {
  tab = open_in_show(time: 600ms, has_sound: true)
  expect tab.is_visible("2 crabs line up for size 5.") and score(tab) == "0 0 24"
  expect tab.texts(css(".crab.out")) == ["4", "2"]
  expect tab.attribute(css(".crab.out", text: "4"), "transform") == "translate(421.0 392.0)"
  wait(400ms)
  expect tab.is_visible("Pip is the most cramped, and moves in.")
  wait(3400ms)
  expect tab.is_visible("Fig comes ashore for the spare size 1.")
  expect tab.attribute(css(".vacant"), "id") == "cell-{cell_at(5, 1)}"
  expect tab.texts(css(".move-number")) == ["1", "2", "3", "4"]
  expect tab.attribute(css(".move-number", text: "3"), "transform") == "translate(260.0 328.0)"
  wait(1s)
  expect tab.texts(css(".cheer text")) == ["A chain of 4!", "+64 joy"] and score(tab) == "4 64 23"
  expect tab.count(css(".crab")) == 10 and tab.count(css(".crab.out")) == 0
  wait(2s)
  expect tab.count(css(".cheer")) == 0
}

test "a long line is drawn with the biggest on the left, and its winner's dots are cleared" {
  tab = open_muted("/?puzzle=7")
  tab.click("Piece 3: Conch 10")
  click_cell(tab, cell_at(6, 4))
  wait(600ms)
  expect tab.is_visible("6 crabs line up for size 10.")
  for (size, x) in [(8, 115), (7, 193), (6, 271), (4, 349), (3, 427), (1, 505)] {
    expect tab.attribute(css(".crab.out", text: "{size}"), "transform") == "translate({x}.0 566.0)"
  }

  wait(800ms)
  expect tab.is_visible("Ida comes ashore for the spare size 1.")
  expect (red_dots(tab, cell_at(6, 4)), red_dots(tab, cell_at(5, 7))) == (0, 4)
}

test "the next piece isn't previewed until the crabs have settled" {
  tab = open_in_show(mouse_on: cell_at(6, 8))
  expect tab.count(css(".ghost-piece")) == 0
  wait(6s)
  expect tab.count(css(".ghost-piece")) == 1
}

test "an undo in the middle of a chain, here or in another tab, sends everyone home" {
  other = open_tab("/?beach=1")
  tab = open_in_show(time: 600ms, has_sound: true)
  each(tab, other).click("Undo")
  expect tab.count(css(".crab")) == 9 and tab.count(css(".crab.out")) == 0
  wait(5s)
  expect score(tab) == "0 0 24" and tab.count(css(".cheer")) == 0
}

test "a reload in the middle of a chain keeps all of it" {
  tab = open_in_show(time: 600ms, has_sound: true)
  tab.reload()
  expect score(tab) == "4 64 23"
}

test "someone who asks for less motion gets the result at once" {
  tab = open_tab("/?beach=1")
  tab.set_reduced_motion(true)
  click_cell(tab, cell_at(4, 5))
  expect score(tab) == "4 64 23"
}
