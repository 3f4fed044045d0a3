import test_tabs { css }
import ./helpers { held, on_cell, open_muted, score }

with test_tabs

test "a turn can be played and undone with the keyboard alone, and is announced" {
  tab = open_muted("/?beach=1")
  tab.press("3")
  tab.press("right")
  expect held(tab) == "Whelk 7" and tab.is_focused(css("#cell-26"))
  expect tab.texts(css(".announcer")) == ["Whelk 7 here: a chain of 4"]
  key = each("enter", "space")
  tab.press(key)
  tab.press(key)
  expect score(tab) == "4 64 23" and on_cell(tab, 26) == "Pip, size 7, squeeze 1"
  expect tab.texts(css(".announcer")) == ["Turn 1: a chain of 4"]
  tab.press("u")
  expect score(tab) == "0 0 24"
}

test "the key for a piece that isn't there changes nothing" {
  tab = open_muted("/?puzzle=2")
  tab.press("2")
  tab.press("4")
  expect held(tab) == "Top shell 4"
}
