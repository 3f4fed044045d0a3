// What clicks, taps and keys do, above all during a show.
import json
import random
import test_tabs { BrowserTab, css, open_blank_tab, open_tab, wait }
import ../helpers {
  aimed_cell, cell_at, cell_button, click_cell, hint_shown, middle, nearly_over, notices, on_cell,
  open_in_show, open_muted, phone, point_at, score, touch_at,
}
import ../rules/game { Play }
import ../rules/grid { cells }
import ../rules/logbook { Logbook }
import ../samples { undo_one_turn }

with test_tabs

// This is still open after beach 1's first chain.
const sand = cell_at(6, 8)

// Ways to hurry the crabs. A pause is long enough for a show that's nearly over to end by itself.
type Gesture =
  | click
  | double_click
  | slow_click
  | double_tap
  | triple_tap
  | paused_double_tap
  | paused_triple_tap

fn make(tab: BrowserTab, gesture: Gesture) {
  match gesture {
    :click => click_cell(tab, sand)
    :double_click => tab.double_click(cell_button(sand))
    :slow_click => {
      point_at(tab, sand)
      tab.pointer_down()
      wait(300ms)
      tab.pointer_up()
    }
    :double_tap => tap(tab, times: 2, pause: 0s)
    :triple_tap => tap(tab, times: 3, pause: 0s)
    :paused_double_tap => tap(tab, times: 2, pause: 300ms)
    :paused_triple_tap => tap(tab, times: 3, pause: 300ms)
  }
}

fn tap(tab: BrowserTab, times: Int = 1, pause: Duration = 0s) {
  for _ in 0..times {
    tab.tap(cell_button(sand))
    wait(pause)
  }
}

test "Skip, or a click on the beach, ends the show without playing a piece" {
  tab = open_in_show(time: 600ms, has_sound: true)
  if each(true, false) { tab.click("Skip") } else { click_cell(tab, sand) }
  expect score(tab) == "4 64 23" and on_cell(tab, sand) == "Open sand"
  expect tab.count(css(".crab.out")) == 0
}

test "a double click during a show only skips it, and a separate click then plays" {
  tab = open_in_show(time: 600ms)
  tab.double_click(cell_button(sand))
  expect not tab.is_visible("Skip")
    and score(tab) == "4 64 23"
    and on_cell(tab, sand) == "Open sand"
  click_cell(tab, sand)
  expect score(tab) == "4 64 22" and on_cell(tab, sand) == "Lane"
}

test "no click or tap that begins during a show spends a turn, and a separate one then does" {
  set_time_limit(120s)
  gesture = Gesture.all[each(0..Gesture.all.size)]
  tab = open_in_show(time: each(100ms, nearly_over))
  make(tab, gesture)
  expect not tab.is_visible("Skip")
    and score(tab) == "4 64 23"
    and on_cell(tab, sand) == "Open sand"
  wait(1s)
  if gesture is :click | :double_click | :slow_click { click_cell(tab, sand) } else { tap(tab) }
  expect score(tab) == "4 64 22"
}

test "a show that's nearly over does end by itself in a pause" {
  tab = open_in_show(time: nearly_over)
  wait(200ms)
  expect not tab.is_visible("Skip")
}

test "a double click on Skip doesn't go on to press the button that takes its place" {
  tab = open_muted("/?puzzle=1")
  click_cell(tab, cell_at(3, 2))
  tab.point_at("Skip", 20.0, 24.0)
  tab.double_click("Skip")
  expect tab.is_visible("Solved!") and tab.address() == "/?puzzle=1"
}

test "a double click plays once, and doesn't skip the show" {
  tab = open_tab("/?beach=1")
  tab.double_click(cell_button(cell_at(4, 5)))
  expect tab.is_visible("Skip")
  wait(10s)
  expect score(tab) == "4 64 23"
}

test "a mouse plays the cell that it's on, even while a hint has lit another" {
  tab = open_muted("/?beach=1")
  point_at(tab, cell_at(4, 5))
  tab.press("h")
  expect aimed_cell(tab) == cell_at(7, 4)
  tab.pointer_down()
  tab.pointer_up()
  tab.click("Skip")
  expect score(tab) == "4 64 23" and on_cell(tab, cell_at(4, 5)) == "Pip, size 6, squeeze 1"
  expect on_cell(tab, cell_at(7, 4)) == "Open sand" and tab.is_visible("Hint (2)")
}

test "a finger looks with one tap, and plays with a second on the same cell" {
  tab = open_blank_tab()
  tab.add_touch_screen()
  tab.visit("/?beach=1")
  tab.tap(cell_button(cell_at(2, 6)))
  tab.tap(cell_button(cell_at(4, 5)))
  expect score(tab) == "0 0 24" and tab.is_visible("Here: a chain of 4")
  expect tab.texts(css(".tap-again")) == ["Tap again"]
  tab.tap(cell_button(cell_at(4, 5)))
  tab.tap("Skip")
  expect score(tab) == "4 64 23"
}

test "with no show running, a double or triple tap plays once and lets its show run" {
  tab = open_muted("/?beach=1")
  tap(tab, times: each(2, 3), pause: 100ms)
  expect tab.is_visible("Skip")
  wait(10s)
  expect tab.texts(css(".scoreboard dd"))[2] == "23"
}

test "a tap that slides onto a cell, from the sand's edge or from another cell, only looks" {
  tab = open_muted("/?beach=1", screen: phone)
  touch_at(tab, (53.0, 535.0), slide: (0.0, -6.0))
  expect not tab.is_visible("Skip") and score(tab) == "0 0 24"
  touch_at(tab, (235.0, 293.0), slide: (14.0, 0.0))
  expect not tab.is_visible("Skip") and score(tab) == "0 0 24"
  tab.tap(cell_button(cell_at(4, 5)))
  expect tab.is_visible("Here: a chain of 4") and score(tab) == "0 0 24"
  tab.tap(cell_button(cell_at(4, 5)))
  tab.tap("Skip")
  expect score(tab) == "4 64 23"
}

fn saved_plays(tab: BrowserTab) -> List<Play> {
  json.decode<Logbook>(tab.stored(:local, "logbook") else return []).visit(:beach(1)).plays
}

test "wherever a finger lands and slides, it plays only on the cell that was lit as it came down" {
  set_time_limit(120s)
  tab = open_muted("/?beach=1", screen: phone)
  tab.set_reduced_motion(true)
  var rng = random.new(each(1, 2, 3))
  for _ in 0..30 {
    (lit, earlier) = (aimed_cell(tab), saved_plays(tab))
    anywhere = cells[rng.below(cells.size)]
    goal = if rng.below(3) == 0 { lit else anywhere } else { anywhere }

    // A cell is 48 pixels across, so the finger lands near its edge and slides toward its middle.
    (x, y) = middle(tab.bounding_box(cell_button(goal)))
    (angle, reach, slide) =
      (6.28 * rng.float(), 20.0 + 8.0 * rng.float(), F64(14 - rng.below(3) * 4))
    (across, down) = (angle.cos(), angle.sin())
    landing = ((x + reach * across).clamp(1.0, 389.0), y + reach * down)
    touch_at(tab, landing, slide: (-slide * across, -slide * down))
    wait(rng.below(2) * 600ms)
    for play in saved_plays(tab)[earlier.size..] { expect play.cell == lit }
  }

  expect not saved_plays(tab).is_empty()
}

test "a finger that comes down during a show spends nothing by sliding onto a cell or onto Hint" {
  tab = open_muted("/?beach=1", screen: phone)
  for _ in 0..2 { tab.tap(cell_button(cell_at(4, 5))) }
  tab.tap(cell_button(cell_at(7, 1)))
  wait(nearly_over)
  (x, y, right, down) = each((53.0, 535.0, 0.0, -6.0), (160.0, 656.0, 14.0, 0.0))
  expect tab.is_visible("Skip")
  tab.finger_down(css(".page"), x, y)
  wait(300ms)
  expect not tab.is_visible("Skip")
  tab.finger_move(css(".page"), x + right, y + down)
  tab.finger_up()
  expect saved_plays(tab).size == 1 and tab.is_visible("Hint (3)")
}

fn expect_only_skipped(tab: BrowserTab) {
  expect not tab.is_visible("Skip") and score(tab) == "4 64 23"
  expect hint_shown(tab) is none and tab.is_visible("Hint (3)")
}

test "quick presses of Enter or Space only skip a show, and one a second later plays" {
  tab = open_in_show(mouse_on: sand)
  key = each("enter", "space")
  for _ in 0..each(2, 6) {
    tab.press(key)
    wait(120ms)
  }

  expect_only_skipped(tab)
  wait(1s)
  tab.press(key)
  expect score(tab) == "4 64 22" and on_cell(tab, sand) == "Lane"
}

test "Enter, Left and Enter skip a show and play, with no pause" {
  tab = open_in_show(mouse_on: sand)
  for key in ["enter", "left", "enter"] { tab.press(key) }
  expect score(tab) == "4 64 22" and on_cell(tab, cell_at(6, 7)) == "Lane"
}

test "Enter and Space are different keys, so one skips a show and the other plays at once" {
  tab = open_in_show(mouse_on: sand)
  for key in ["enter", "space"] { tab.press(key) }
  expect score(tab) == "4 64 22" and on_cell(tab, sand) == "Lane"
}

test "during a show, H and the button only skip it, however they're pressed" {
  set_time_limit(120s)
  tab = open_in_show(time: nearly_over)
  match each("key", "click", "double click", "slow click", "held enter") {
    "key" => tab.press("h")
    "click" => tab.click("Hint (3)")
    "double click" => tab.double_click("Hint (3)")
    "slow click" => {
      tab.hover("Hint (3)")
      tab.pointer_down()
      wait(300ms)
      tab.pointer_up()
    }
    else => {
      tab.focus("Hint (3)")
      tab.key_down("enter")
      for _ in 0..3 { tab.key_repeat("enter") }
      tab.key_up("enter")
    }
  }

  expect not tab.is_visible("Skip") and score(tab) == "4 64 23" and hint_shown(tab) is none
  wait(1s)
  tab.click("Hint (3)")
  expect hint_shown(tab) is not none and score(tab) == "4 64 23"
}

test "two quick presses of H, or taps on Hint, only skip a show, and a later one gives a hint" {
  tab = open_in_show(mouse_on: sand)
  is_key = each(true, false)
  for pause in [if is_key { 120ms } else { 400ms }, 1s] {
    if is_key { tab.press("h") } else { tab.tap("Hint (3)") }
    expect_only_skipped(tab)
    wait(pause)
  }

  if is_key { tab.press("h") } else { tab.tap("Hint (3)") }
  expect hint_shown(tab) is not none and tab.is_visible("Hint (2)")
}

test "a quick second H asks for nothing even in a puzzle, and a later refusal lasts ten seconds" {
  tab = open_muted("/?puzzle=2")
  click_cell(tab, cell_at(4, 1))
  expect tab.is_visible("Skip")
  tab.press("h")
  wait(120ms)
  tab.press("h")
  expect not tab.is_visible("Skip") and score(tab) == "2 10 1" and notices(tab).is_empty()
  wait(1s)
  tab.press("h")
  expect notices(tab) == [undo_one_turn]
  wait(9s)
  expect notices(tab) == [undo_one_turn]
  wait(2s)
  expect notices(tab).is_empty()
}

// Each way to skip a show that would otherwise spend something.
table Way       | key: Str? | is_on_hint: Bool {
  enter         | "enter"   | false
  space         | "space"   | false
  h             | "h"       | false
  click_on_hint | none      | true
  enter_on_hint | "enter"   | true
  space_on_hint | "space"   | true
}

fn press_by(tab: BrowserTab, way: Way) {
  if way.key is some(key) { tab.press(key) } else { tab.click("Hint (3)") }
}

fn expect_one_spent(tab: BrowserTab, way: Way) {
  spent = if way is :enter | :space { ("4 64 22", false) } else { ("4 64 23", true) }
  expect (score(tab), tab.is_visible("Hint (2)")) == spent
}

test "however a show is skipped, repeats spend nothing until a longer pause or another key" {
  set_time_limit(120s)
  way = Way.all[each(0..Way.all.size)]
  other_key = each("", "x", "shift")
  var rng = random.new(10 * Int(way) + other_key.size)
  tab = open_in_show(mouse_on: sand)
  if way.is_on_hint { tab.focus("Hint (3)") }
  press_by(tab, way)
  for pause in [rng.below(500), 500, 0, rng.below(500), rng.below(500)] {
    wait(Duration.from_ms(pause))
    press_by(tab, way)
    expect_only_skipped(tab)
  }

  if other_key.is_empty() { wait(501ms) } else { tab.press(other_key) }
  press_by(tab, way)
  expect_one_spent(tab, way)
}

test "a key that skips a show spends nothing as it comes up, or if it's then pressed again at once" {
  set_time_limit(120s)
  way = Way.all[each(0..Way.all.size)]
  key = way.key else return
  tab = open_in_show(mouse_on: sand)
  if way.is_on_hint { tab.focus("Hint (3)") }

  // The key is held for longer than the show has left, and repeats after a long delay.
  wait(nearly_over)
  expect tab.is_visible("Skip")
  tab.key_down(key)
  wait(700ms)
  tab.key_repeat(key)
  tab.key_up(key)
  expect_only_skipped(tab)
  wait(100ms)
  tab.press(key)
  expect_only_skipped(tab)
}
