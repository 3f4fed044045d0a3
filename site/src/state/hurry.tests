import random
import test_tabs { BrowserTab, wait }
import ../helpers { cell_at, hint_shown, nearly_over, on_cell, open_in_show, score }

with test_tabs

fn expect_only_skipped(tab: BrowserTab) {
  expect not tab.is_visible("Skip") and score(tab) == "4 64 23"
  expect hint_shown(tab) is none and tab.is_visible("Hint (3)")
}

test "quick presses of Enter or Space only skip a show, and one a second later plays" {
  tab = open_in_show(mouse_on: cell_at(6, 8))
  key = each("enter", "space")
  for _ in 0..each(2, 6) {
    tab.press(key)
    wait(120ms)
  }

  expect_only_skipped(tab)
  wait(1s)
  tab.press(key)
  expect score(tab) == "4 64 22" and on_cell(tab, cell_at(6, 8)) == "Lane"
}

test "Enter, Left and Enter skip a show and play, with no pause" {
  tab = open_in_show(mouse_on: cell_at(6, 8))
  for key in ["enter", "left", "enter"] { tab.press(key) }
  expect score(tab) == "4 64 22" and on_cell(tab, cell_at(6, 7)) == "Lane"
}

test "two quick presses of H, or taps on Hint, only skip a show, and a later one gives a hint" {
  tab = open_in_show(mouse_on: cell_at(6, 8))
  is_key = each(true, false)
  for pause in [if is_key { 120ms } else { 400ms }, 1s] {
    if is_key { tab.press("h") } else { tab.tap("Hint (3)") }
    expect_only_skipped(tab)
    wait(pause)
  }

  if is_key { tab.press("h") } else { tab.tap("Hint (3)") }
  expect hint_shown(tab) is not none and tab.is_visible("Hint (2)")
}

// Each way to skip a show that would otherwise spend something.
table Way       | key: Str? | is_on_hint: Bool {
  enter         | "enter"   | false
  space         | "space"   | false
  h             | "h"       | false
  click_on_hint | none      | true
  enter_on_hint | "enter"   | true
  space_on_hint | "space"   | true
}

fn press(tab: BrowserTab, way: Way) {
  if way.key is some(key) { tab.press(key) } else { tab.click("Hint (3)") }
}

fn expect_one_spent(tab: BrowserTab, way: Way) {
  spent = if way is :enter | :space { ("4 64 22", false) } else { ("4 64 23", true) }
  expect (score(tab), tab.is_visible("Hint (2)")) == spent
}

test "however a show is skipped, repeats spend nothing until a longer pause or another key" {
  set_time_limit(120s)
  way = Way.all[each(0..Way.all.size)]
  other_key = each("", "x", "shift")
  var rng = random.new(10 * Int(way) + other_key.size)
  tab = open_in_show(mouse_on: cell_at(6, 8))
  if way.is_on_hint { tab.focus("Hint (3)") }
  press(tab, way)
  for pause in [rng.below(500), 500, 0, rng.below(500), rng.below(500)] {
    wait(Duration.from_ms(pause))
    press(tab, way)
    expect_only_skipped(tab)
  }

  if other_key.is_empty() { wait(501ms) } else { tab.press(other_key) }
  press(tab, way)
  expect_one_spent(tab, way)
}

test "a key that skips a show spends nothing as it comes up, or if it's then pressed again at once" {
  set_time_limit(120s)
  way = Way.all[each(0..Way.all.size)]
  key = way.key else return
  tab = open_in_show(mouse_on: cell_at(6, 8))
  if way.is_on_hint { tab.focus("Hint (3)") }

  // The key is held for longer than the show has left, and repeats after a long delay.
  wait(nearly_over)
  expect tab.is_visible("Skip")
  tab.key_down(key)
  wait(700ms)
  tab.key_repeat(key)
  tab.key_up(key)
  expect_only_skipped(tab)
  wait(100ms)
  tab.press(key)
  expect_only_skipped(tab)
}
