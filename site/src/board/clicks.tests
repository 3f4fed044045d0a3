import json
import random
import test_tabs { BrowserTab, css, wait }
import ../helpers {
  aimed_cell, cell_at, cell_button, click_cell, middle, nearly_over, on_cell, open_in_show,
  open_muted, phone, point_at, score, touch_at,
}
import ../rules/game { Play }
import ../rules/grid { cells }
import ../rules/logbook { Logbook }

with test_tabs

const sand = cell_at(6, 8)

// Ways to hurry the crabs. A pause is long enough for a show that's nearly over to end by itself.
type Gesture =
  | click
  | double_click
  | slow_click
  | double_tap
  | triple_tap
  | paused_double_tap
  | paused_triple_tap

fn make(tab: BrowserTab, gesture: Gesture) {
  match gesture {
    :click => click_cell(tab, sand)
    :double_click => tab.double_click(cell_button(sand))
    :slow_click => {
      point_at(tab, sand)
      tab.pointer_down()
      wait(300ms)
      tab.pointer_up()
    }
    :double_tap => tap(tab, times: 2, pause: 0s)
    :triple_tap => tap(tab, times: 3, pause: 0s)
    :paused_double_tap => tap(tab, times: 2, pause: 300ms)
    :paused_triple_tap => tap(tab, times: 3, pause: 300ms)
  }
}

fn tap(tab: BrowserTab, times: Int = 1, pause: Duration = 0s) {
  for _ in 0..times {
    tab.tap(cell_button(sand))
    wait(pause)
  }
}

test "no click or tap that begins during a show spends a turn, and a separate one then does" {
  set_time_limit(120s)
  gesture = Gesture.all[each(0..Gesture.all.size)]
  tab = open_in_show(time: each(100ms, nearly_over))
  make(tab, gesture)
  expect not tab.is_visible("Skip")
    and score(tab) == "4 64 23"
    and on_cell(tab, sand) == "Open sand"
  wait(1s)
  if gesture is :click | :double_click | :slow_click { click_cell(tab, sand) } else { tap(tab) }
  expect score(tab) == "4 64 22"
}

test "a show that's nearly over does end by itself in a pause" {
  tab = open_in_show(time: nearly_over)
  wait(200ms)
  expect not tab.is_visible("Skip")
}

test "a double click on Skip doesn't go on to press the button that takes its place" {
  tab = open_muted("/?puzzle=1")
  click_cell(tab, cell_at(3, 2))
  tab.point_at("Skip", 20.0, 24.0)
  tab.double_click("Skip")
  expect tab.is_visible("Solved!") and tab.address() == "/?puzzle=1"
}

test "with no show running, a double or triple tap plays once and lets its show run" {
  tab = open_muted("/?beach=1")
  tap(tab, times: each(2, 3), pause: 100ms)
  expect tab.is_visible("Skip")
  wait(10s)
  expect tab.texts(css(".scoreboard dd"))[2] == "23"
}

test "a tap that slides onto a cell, from the sand's edge or from another cell, only looks" {
  tab = open_muted("/?beach=1", screen: phone)
  touch_at(tab, (53.0, 535.0), slide: (0.0, -6.0))
  expect not tab.is_visible("Skip") and score(tab) == "0 0 24"
  touch_at(tab, (235.0, 293.0), slide: (14.0, 0.0))
  expect not tab.is_visible("Skip") and score(tab) == "0 0 24"
  tab.tap(cell_button(cell_at(4, 5)))
  expect tab.is_visible("Here: a chain of 4") and score(tab) == "0 0 24"
  tab.tap(cell_button(cell_at(4, 5)))
  tab.tap("Skip")
  expect score(tab) == "4 64 23"
}

fn saved_plays(tab: BrowserTab) -> List<Play> {
  json.decode<Logbook>(tab.stored(:local, "logbook") else return []).visit(:beach(1)).plays
}

test "wherever a finger lands and slides, it plays only on the cell that was lit as it came down" {
  set_time_limit(120s)
  tab = open_muted("/?beach=1", screen: phone)
  tab.set_reduced_motion(true)
  var rng = random.new(each(1, 2, 3))
  for _ in 0..30 {
    (lit, earlier) = (aimed_cell(tab), saved_plays(tab))
    anywhere = cells[rng.below(cells.size)]
    goal = if rng.below(3) == 0 { lit else anywhere } else { anywhere }

    // A cell is 48 pixels across, so the finger lands near its edge and slides toward its middle.
    (x, y) = middle(tab.bounding_box(cell_button(goal)))
    (angle, reach, slide) =
      (6.28 * rng.float(), 20.0 + 8.0 * rng.float(), F64(14 - rng.below(3) * 4))
    (across, down) = (angle.cos(), angle.sin())
    landing = ((x + reach * across).clamp(1.0, 389.0), y + reach * down)
    touch_at(tab, landing, slide: (-slide * across, -slide * down))
    wait(rng.below(2) * 600ms)
    for play in saved_plays(tab)[earlier.size..] { expect play.cell == lit }
  }

  expect not saved_plays(tab).is_empty()
}

test "a finger that comes down during a show spends nothing by sliding onto a cell or onto Hint" {
  tab = open_muted("/?beach=1", screen: phone)
  for _ in 0..2 { tab.tap(cell_button(cell_at(4, 5))) }
  tab.tap(cell_button(cell_at(7, 1)))
  wait(nearly_over)
  (x, y, right, down) = each((53.0, 535.0, 0.0, -6.0), (160.0, 656.0, 14.0, 0.0))
  expect tab.is_visible("Skip")
  tab.finger_down(css(".page"), x, y)
  wait(300ms)
  expect not tab.is_visible("Skip")
  tab.finger_move(css(".page"), x + right, y + down)
  tab.finger_up()
  expect saved_plays(tab).size == 1 and tab.is_visible("Hint (3)")
}
