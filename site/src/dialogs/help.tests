import test_tabs { css }
import ../helpers { cell_at, open_muted, play_at }

with test_tabs

test "the help leads to the first puzzle" {
  tab = open_muted("/")
  tab.click("How to play")
  expect tab.count(css("dialog")) == 1
  tab.click("Learn with the first puzzle")
  expect tab.is_visible("1. Moving day") and tab.count(css("dialog")) == 0
}

test "a new player is shown a good first move, and no more" {
  tab = open_muted("/?beach=1")

  // That's the center of row 3, cell 3, the first of the cells beside Pip.
  expect tab.attribute(css(".suggestion"), "transform") == "translate(310.0 241.0)"
  play_at(tab, cell_at(3, 3))
  expect tab.is_visible("Last turn: a chain of 4") and tab.count(css(".suggestion")) == 0
}

test "a new player isn't told to spend a puzzle's big shell too soon" {
  expect open_muted("/?puzzle=1").count(css(".suggestion")) == 1
  expect open_muted("/?puzzle=2").count(css(".suggestion")) == 0
}

test "the help explains looking ahead and hints, and lists H with the keys" {
  tab = open_muted("/")
  tab.click("How to play")
  for words in ["next turn", "cuts in", "three hints", "hints are unlimited"] {
    expect tab.has_text(css("dialog"), words)
  }

  tab.click("Keyboard")
  expect tab.has_text(css("dialog dl"), "Hint")
}
