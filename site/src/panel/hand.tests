import random
import test_tabs { BrowserTab, css, wait }
import ../helpers { Screen, cell_at, cell_button, middle, open_muted, phone, score, touch_at }
import ../rules/day
import ../rules/game { Game, Play }
import ../rules/grid { cells }
import ../samples { old_save, save_of }

with test_tabs

const small_phone = Screen { width: 320, height: 568, is_touch: true }
const tiny_phone = Screen { width: 300, height: 560, is_touch: true }
const sideways = Screen { width: 800, height: 390, is_touch: true }
const narrow_window = Screen { width: 700, height: 800 }
const low_window = Screen { width: 1280, height: 500 }

fn any_screen() -> Screen {
  each(phone, small_phone, tiny_phone, sideways, narrow_window, low_window)
}

// Presses whatever is at this point of the window.
fn press_at(tab: BrowserTab, point: (F64, F64), is_finger: Bool) {
  if is_finger { return touch_at(tab, point) }
  page = tab.bounding_box(css(".page"))
  tab.point_at(css(".page"), point.0 - page.x, point.1 - page.y)
  tab.pointer_down()
  tab.pointer_up()
}

// This scrolls the page, or on a phone on its side, the panel.
fn scroll_down(tab: BrowserTab, over: Str, distance: F64) {
  tab.scroll_by(over, 0.0, distance)
  wait(300ms)
}

test "three presses at one point of a page that's scrolled to the bottom undo three turns" {
  set_time_limit(120s)
  (is_finger, pause) = each((true, 400ms), (false, 600ms))
  screen = if is_finger { phone } else { narrow_window }
  tab = open_muted("/?beach=20270108", saved: old_save, screen: screen)
  for _ in 0..2 { tab.press("u") }
  expect score(tab) == "7 1,327 2"
  scroll_down(tab, "Undo", 2000.0)
  expect tab.bounding_box(css(".page")).y < 0.0
  point = middle(tab.bounding_box("Undo"))
  for _ in 0..3 {
    press_at(tab, point, is_finger)
    wait(pause)
  }

  expect score(tab) == "6 1,054 5"
}

fn page_height(tab: BrowserTab) -> F64 { tab.bounding_box(css(".page")).height }

fn tap_twice(tab: BrowserTab, cell: Int) {
  for _ in 0..2 { tab.tap(cell_button(cell)) }
}

test "after Undo the page keeps its height, until a piece is set down or the level is left" {
  set_time_limit(120s)
  tab = open_muted("/?beach=1", screen: phone)
  at_first = page_height(tab)
  tap_twice(tab, cell_at(4, 5))
  wait(10s)
  taller = page_height(tab)
  expect score(tab) == "4 64 23" and taller > at_first
  tab.tap("Undo")
  expect score(tab) == "0 0 24" and page_height(tab) == taller
  if each("play", "leave") == "play" {
    tap_twice(tab, cell_at(2, 8))
    wait(10s)
    expect score(tab) == "0 0 23"
  } else {
    tab.tap("Beaches and puzzles")
    tab.tap("New beach")
    tab.back()
    expect tab.address() == "/?beach=1"
  }

  expect page_height(tab) < taller
}

// This day's title is one of the longest.
const september_28: u32 = 20270928

// The game as it stands before each turn of a day, whose lists of moves are long or short at
// random.
fn uneven_day(seed: Int) -> List<Game> {
  var rng = random.new(seed), game = day.deal(september_28), games = List<Game>()
  while not game.is_over() {
    games.push(game)
    card = rng.below(4)
    turns = cells.filter_map(cell => game.forecast(Play { card, cell }))
    longest = turns.max_by(turn => turn.moves.size) else panic("nowhere to play")
    _ = game.play(if rng.below(3) == 0 { turns[rng.below(turns.size)].play } else { longest.play })
  }

  games
}

test "on any screen, however it's scrolled, Undo stays put through a whole day and spends nothing" {
  set_time_limit(120s)
  screen = any_screen()
  games = uneven_day(screen.width)
  saved = save_of(:beach(september_28), games[games.size - 1])
  tab = open_muted("/?beach={september_28}", saved: saved, screen: screen)
  tab.set_frame_rate(10)
  var button = tab.bounding_box("Undo")
  for turns, game in reverse games[..games.size - 1] {
    // Now and then the player scrolls on, as far as leaves Undo in sight.
    if turns % 3 == 1 {
      top = if screen == sideways { tab.bounding_box(css(".panel")).y } else { 0.0 }
      scroll_down(tab, "Undo", button.y - top)
      button = tab.bounding_box("Undo")
    }

    press_at(tab, middle(button), screen.is_touch)
    wait(600ms)

    // A button sinks by a pixel as it's pressed.
    (was, now) = (middle(button), middle(tab.bounding_box("Undo")))
    expect (now.0 - was.0).abs() < 1.5 and (now.1 - was.1).abs() < 1.5
    expect score(tab) == "{game.longest_chain} {game.joy.with_commas()} {game.turns_left}"
  }

  for _ in 0..2 {
    press_at(tab, middle(button), screen.is_touch)
    wait(600ms)
  }

  expect score(tab) == "0 0 24" and tab.is_visible("Hint (3)")
}

test "on any screen, nothing that plays or gives a hint takes the place of a result's Undo" {
  set_time_limit(120s)
  screen = any_screen()
  tab = open_muted(each("/?beach=20270108", "/?puzzle=3"), saved: old_save, screen: screen)
  tab.set_frame_rate(10)
  scroll_down(tab, css(".ending h3"), 2000.0)
  button = tab.bounding_box("Undo the last turn")
  press_at(tab, middle(button), screen.is_touch)
  wait(600ms)
  expect tab.texts(css(".scoreboard dd"))[2] == "1"
  for box in tab.bounding_boxes(css(".cell, .hand .end")) { expect not box.overlaps(button) }
}
