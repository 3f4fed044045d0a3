import test_tabs { BrowserTab, css, wait }
import ./helpers {
  aimed_cell, cell_at, cell_button, click_cell, held, on_cell, open_muted, play_at, point_at, score,
}
import ./rules/grid { Direction }

with test_tabs

test "a turn can be played and undone with the keyboard alone, and is announced" {
  tab = open_muted("/?beach=1")
  tab.press("3")
  tab.press("right")
  expect held(tab) == "Whelk 7" and tab.is_focused(cell_button(cell_at(4, 5)))
  expect tab.texts(css(".announcer"))
    == ["Whelk 7 here: a chain of 4. Next turn: a chain of 4, with Top shell 6. Row 5, cell 4."]
  key = each("enter", "space")
  tab.press(key)
  tab.press(key)
  expect score(tab) == "4 64 23" and on_cell(tab, cell_at(4, 5)) == "Pip, size 7, squeeze 1"
  expect tab.texts(css(".announcer")) == ["Turn 1: a chain of 4"]
  tab.press("u")
  expect score(tab) == "0 0 24"
}

test "the key for a piece that isn't there changes nothing" {
  tab = open_muted("/?puzzle=2")
  tab.press("2")
  tab.press("4")
  expect held(tab) == "Top shell 4"
}

test "each number takes its own piece, and each arrow goes its own way" {
  tab = open_muted("/?beach=1")
  for (key, piece) in [("4", "Top shell 4"), ("2", "Top shell 6"), ("1", "Top shell 5")] {
    tab.press(key)
    expect held(tab) == piece
  }

  for (key, cell) in [
    ("up", cell_at(3, 4)), ("left", cell_at(3, 3)), ("down", cell_at(4, 3)),
    ("right", cell_at(4, 4)),
  ] {
    tab.press(key)
    expect tab.is_focused(cell_button(cell))
  }
}

test "keys don't reach the game behind a dialog" {
  tab = open_muted("/?beach=1")
  play_at(tab, cell_at(4, 5))
  tab.click(each("How to play", "Start over"))
  tab.press("u")
  tab.press("3")
  tab.press("escape")
  expect tab.count(css("dialog[open]")) == 0 and score(tab) == "4 64 23" and held(tab) == "Lane"
}

test "the end of a game is announced, and then the beach takes no more pieces" {
  tab = open_muted("/?puzzle=1")
  play_at(tab, cell_at(3, 2))
  expect tab.texts(css(".announcer")) == ["Turn 1: a chain of 4. The game is over."]
  play_at(tab, cell_at(1, 1))
  expect on_cell(tab, cell_at(1, 1)) == "Open sand" and tab.count(css(".cell.open")) == 0
}

fn hold_down(tab: BrowserTab, key: Str) {
  tab.key_down(key)
  for _ in 0..5 { tab.key_repeat(key) }
  tab.key_up(key)
}

test "holding U down takes back one turn, and not the whole day" {
  tab = open_muted("/?beach=1")
  for cell in [cell_at(4, 5), cell_at(1, 1), cell_at(1, 2), cell_at(1, 3)] { play_at(tab, cell) }
  hold_down(tab, "u")
  expect tab.texts(css(".scoreboard dd"))[2] == "21"
}

// The crabs are still moving, or else have settled, after two turns.
fn two_turns_in(browser: Str, is_moving: Bool) -> BrowserTab {
  tab = open_muted("/?beach=1", browser: browser)
  play_at(tab, cell_at(1, 1))
  tab.click("Piece 3: Whelk 7")
  if is_moving { click_cell(tab, cell_at(4, 5)) } else { play_at(tab, cell_at(4, 5)) }
  expect tab.is_visible("Skip") == is_moving
  tab
}

test "wherever the focus is, holding any key but an arrow does just what one press does" {
  set_time_limit(120s)
  keys = commands.map(command => "{command.keys}") + ["enter", "space"]
  key = keys[each(0..keys.size)]
  focused = each("Row 4, cell 2: Open sand", "Undo")
  is_moving = each(true, false)
  (pressed, held_down) = (two_turns_in("one", is_moving), two_turns_in("other", is_moving))
  pressed.press_in(focused, key)
  held_down.focus(focused)
  hold_down(held_down, key)
  expect held_down.stored(:local, "logbook") == pressed.stored(:local, "logbook")
  expect held_down.screen() == pressed.screen()
}

test "an arrow that's held down keeps going" {
  tab = open_muted("/?beach=1")
  tab.focus(cell_button(cell_at(1, 1)))
  hold_down(tab, "right")
  expect tab.is_focused(cell_button(cell_at(1, 7)))
}

test "Enter plays where the preview is, when the mouse has moved on from the focused cell" {
  tab = open_muted("/?beach=1")
  point_at(tab, cell_at(2, 8))
  tab.press("1")
  point_at(tab, cell_at(4, 5))
  expect tab.is_visible("Here: a chain of 4")
  tab.press("enter")
  wait(10s)
  expect on_cell(tab, cell_at(2, 8)) == "Open sand" and score(tab) == "4 64 23"
  expect tab.is_visible("Last turn: a chain of 4")
}

test "when no cell is lit up, Enter shows a play before it makes it" {
  tab = open_muted("/?beach=1")
  tab.focus(cell_button(cell_at(2, 8)))
  point_at(tab, cell_at(4, 5))
  tab.hover(css("h1"))
  tab.press("enter")
  expect tab.is_visible("Here: a chain of 4") and tab.count(css(".board .crab")) == 9
  tab.press("enter")
  wait(10s)
  expect score(tab) == "4 64 23"
}

// These cells are close together, so that the mouse and the keys often cross.
type Nearby = Int where 19 <= it <= 21
type Aiming = point(Nearby) | leave | number | arrow(Direction)
type Aimings = List<Aiming> where it.size <= 6

test "however the mouse and keys are mixed, the keys act on the cell that's lit up" (
  steps: Aimings,
) {
  set_time_limit(120s)
  tab = open_muted("/?beach=1")
  tab.focus(cell_button(cell_at(3, 6)))
  for step in steps {
    lit = aimed_cell(tab)
    match step {
      :point(cell) => point_at(tab, cell)
      :leave => tab.hover(css("h1"))
      :number => tab.press("2")
      :arrow(direction) => {
        tab.press(direction.name)
        if lit is some(cell) { expect aimed_cell(tab) == grid.step(cell, direction) }
      }
    }
  }

  cell = aimed_cell(tab) else return
  is_open = on_cell(tab, cell) == "Open sand"
  tab.press("enter")
  expect on_cell(tab, cell) != "Open sand" and tab.is_visible("Skip") == is_open
}

test "the last turn can be read again by tabbing off the beach" {
  tab = open_muted("/?beach=1")
  for key in ["1", "right", "enter", "enter", "right", "tab"] { tab.press(key) }
  expect tab.is_visible("Last turn: a chain of 4")
}

test "on each kind of cell, and after leaving it either way, the keyboard sees what the mouse does" {
  set_time_limit(120s)

  // These are open sand, a crab, a rock, weed and a pool.
  cell =
    cell_button(each(cell_at(6, 8), cell_at(4, 4), cell_at(5, 7), cell_at(1, 5), cell_at(7, 6)))
  (mouse, keyboard) = (two_turns_in("one", false), two_turns_in("other", false))
  mouse.hover(cell)
  keyboard.focus(cell)
  expect keyboard.screen() == mouse.screen()
  mouse.hover(css("h1"))
  keyboard.press(each("tab", "shift+tab"))
  expect keyboard.texts(css(".shore, .panel")) == mouse.texts(css(".shore, .panel"))
}

test "an arrow with Alt, Ctrl or Meta held leaves the light where it is" {
  tab = open_muted("/?beach=1")
  tab.press("1")
  for keys in ["alt+right", "ctrl+left", "meta+up"] {
    tab.press(keys)
    expect aimed_cell(tab) == cell_at(4, 4)
  }

  tab.press("left")
  expect aimed_cell(tab) == cell_at(4, 3)
}

// A test can't ask whether a key was canceled, but it can see the browser act on one.
test "Alt and Down scrolls the page, as the browser would have it, and a plain Down doesn't" {
  tab = open_muted("/?beach=1")
  tab.resize(360, 480)
  tab.press("1")
  (keys, scrolls) = each(("alt+down", true), ("down", false))
  top = tab.bounding_box(css("h1")).y
  tab.press(keys)
  wait(1s)
  expect (tab.bounding_box(css("h1")).y < top) == scrolls
}

test "no key that the game uses does anything to it while Alt, Ctrl or Meta is held" {
  set_time_limit(120s)
  held_keys = each("alt", "ctrl", "meta", "ctrl+alt")
  tab = open_muted("/?beach=1")
  play_at(tab, cell_at(1, 1))
  tab.focus(cell_button(cell_at(4, 5)))
  before = tab.screen()
  arrows = Direction.all.map(direction => Text(direction.name))
  for key in arrows + ["enter", "space"] + commands.map(command => "{command.keys}") {
    tab.press("{held_keys}+{key}")
    expect aimed_cell(tab) == cell_at(4, 5) and tab.screen() == before
  }
}
