import test_tabs { BrowserTab, wait }
import ../helpers { cell_at, click_cell, on_cell, open_muted, point_at, score }
import ./hints { hint_shown }

with test_tabs

// The first chain is being shown, and the mouse rests on row 6, cell 8.
fn open_in_show() -> BrowserTab {
  tab = open_muted("/?beach=1")
  click_cell(tab, cell_at(4, 5))
  point_at(tab, cell_at(6, 8))
  expect tab.is_visible("Skip")
  tab
}

fn expect_only_skipped(tab: BrowserTab) {
  expect not tab.is_visible("Skip") and score(tab) == "4 64 23"
  expect hint_shown(tab) is none and tab.is_visible("Hint (3)")
}

test "quick presses of Enter or Space only skip a show, and one a second later plays" {
  tab = open_in_show()
  key = each("enter", "space")
  for _ in 0..each(2, 6) {
    tab.press(key)
    wait(120ms)
  }

  expect_only_skipped(tab)
  wait(1s)
  tab.press(key)
  expect score(tab) == "4 64 22" and on_cell(tab, cell_at(6, 8)) == "Lane"
}

test "Enter, Left and Enter skip a show and play, with no pause" {
  tab = open_in_show()
  for key in ["enter", "left", "enter"] { tab.press(key) }
  expect score(tab) == "4 64 22" and on_cell(tab, cell_at(6, 7)) == "Lane"
}

test "two quick presses of H, or taps on Hint, only skip a show, and a later one gives a hint" {
  tab = open_in_show()
  is_key = each(true, false)
  for pause in [if is_key { 120ms } else { 400ms }, 1s] {
    if is_key { tab.press("h") } else { tab.tap("Hint (3)") }
    expect_only_skipped(tab)
    wait(pause)
  }

  if is_key { tab.press("h") } else { tab.tap("Hint (3)") }
  expect hint_shown(tab) is not none and tab.is_visible("Hint (2)")
}
