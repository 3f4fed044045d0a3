import json
import random
import test_tabs { BrowserTab, css, open_blank_tab, wait }
import ../helpers {
  cell_at, click_cell, expect_to_show, held, on_cell, open_muted, play_at, rows, score,
}
import ../rules/day
import ../rules/grid { cells }
import ../rules/logbook { Logbook }
import ../samples { changed_elsewhere, day_after, old_save, save_of }
import ../words { tile_name }

with test_tabs

fn make_on_page(tab: BrowserTab, play: Play) {
  tab.click(css(".piece:nth-child({play.card + 1})"))
  play_at(tab, play.cell)
}

fn open_cells(game: Game) -> List<Int> { cells.filter(cell => game.village.is_open(cell)) }

test "a game survives a reload, and two tabs take turns at it" {
  tab = open_muted("/?beach=1")
  other = open_muted("/?beach=1")
  elsewhere = open_muted("/?puzzle=2")
  play_at(tab, cell_at(4, 5))
  play_at(elsewhere, cell_at(1, 1))
  play_at(other, cell_at(6, 8))
  tab.reload()
  elsewhere.reload()
  expect (score(tab), score(other), score(elsewhere)) == ("4 64 22", "4 64 22", "0 0 1")
}

test "a whole day is undone one turn at a time, and each piece goes back into the hand" {
  set_time_limit(120s)
  tab = open_muted("/?beach=1")
  var game = day.deal(1), earlier = List<(Game, Play)>()
  for turn in 0..24 {
    play = Play { card: turn % 4, cell: open_cells(game)[turn / 2] }
    earlier.push((game, play))
    _ = game.play(play)
    make_on_page(tab, play)
  }

  for (before, play) in reverse earlier {
    if before.turns_left == 1 {
      tab.click("Undo the last turn")
    } else if before.turns_left % 2 == 0 {
      tab.click("Undo")
    } else {
      tab.press("u")
    }

    expect_to_show(tab, before)
    expect held(tab) == tile_name(before.hand[play.card])
  }

  tab.press("u")
  expect_to_show(tab, day.deal(1))
}

// The model is a pile of games, with the latest on top. It's never saved or replayed.
test "two tabs that play, undo, reload and start over agree with a pile of games" {
  set_time_limit(120s)
  number = each(7, 20270108)
  tabs = [open_muted("/?beach={number}"), open_muted("/?beach={number}")]
  var rng = random.new(number), pile: List<Game> = [day.deal(number)]
  var best_chain = 0, best_joy = 0
  for step in 0..30 {
    tab = tabs[rng.below(2)]
    var game = copy pile[pile.size - 1]
    if step == 20 {
      tab.click("Start over")
      tab.click("Clear the beach")
      pile.truncate(1)
    } else if step % 7 == 6 {
      tab.reload()
    } else if pile.size > 2 and rng.below(3) == 0 {
      tab.click("Undo")
      _ = pile.pop()
    } else {
      open = open_cells(game)
      play = Play { card: rng.below(4), cell: open[rng.below(open.size)] }
      make_on_page(tab, play)
      _ = game.play(play)
      best_chain = max(best_chain, game.longest_chain)
      best_joy = max(best_joy, game.joy)
      pile.push(game)
    }

    for either in tabs { expect_to_show(either, pile[pile.size - 1]) }
  }

  visit = json.decode<Logbook>(tabs[0].stored(:local, "logbook") else "").visits[0]
  expect (visit.best_chain, visit.best_joy) == (best_chain, best_joy) and best_chain > 0
}

test "games that were saved by the first version come back as they ended" {
  tab = open_muted("/?beach=20270108", saved: old_save)
  expect score(tab) == "7 1,453 0" and on_cell(tab, cell_at(5, 2)) == "Claude, size 12, squeeze 6"
  tab.visit("/?puzzle=3")
  expect score(tab) == "5 105 0" and tab.is_visible("Solved!")
}

test "a link gives a friend the very beach that it names" {
  number = each(0, 999_999, 20270108, 4_294_967_295)
  expect_to_show(open_muted("/?beach={number}"), day.deal(number))
}

test "today's beach goes by the date where the player is" {
  // The tests' clock starts just after 09:00 UTC on March 1.
  (zone, number) = each(("Pacific/Honolulu", 20270228), ("Asia/Tokyo", 20270301))
  tab = open_blank_tab()
  tab.set_time_zone(zone)
  tab.visit("/")
  expect_to_show(tab, day.deal(number))
}

test "a link with a bad number opens today's beach, which is another one after midnight" {
  tab = open_muted("/?beach=1.")
  expect tab.texts(css(".heading h2")) == ["March 1, 2027"]
  play_at(tab, cell_at(4, 5))
  expect score(tab) == "4 64 23"
  wait(24h)
  tab.reload()
  expect tab.texts(css(".heading h2")) == ["March 2, 2027"] and score(tab) == "0 0 24"
  expect rows(tab) == ["March 1, 2027 ☆☆☆ 4 64 1 0 Remove"]
}

// Saves a game as another tab would, while this one was frozen and couldn't hear of it.
fn save_unheard(tab: BrowserTab, game: Game) -> Text {
  text = save_of(:beach(1), game)
  tab.store(:local, "logbook", text, is_heard: false)
  text
}

test "a tab that missed three turns doesn't replace them with its own" {
  tab = open_muted("/?beach=1")
  _ = save_unheard(tab, day_after([cell_at(4, 5), cell_at(1, 1), cell_at(1, 2)]))
  play_at(tab, cell_at(6, 8))
  tab.reload()
  expect_to_show(tab, day_after([cell_at(4, 5), cell_at(1, 1), cell_at(1, 2)]))
}

test "whatever a tab does to a game that has changed unheard, it loses nothing and catches up" {
  set_time_limit(120s)
  tab = open_muted("/?beach=1")
  for cell in [cell_at(4, 5), cell_at(1, 1)] { play_at(tab, cell) }
  others: List<List<Int>> = [
    [],
    [cell_at(4, 5)],
    [cell_at(4, 5), cell_at(1, 2)],
    [cell_at(4, 5), cell_at(1, 1), cell_at(1, 2)],
  ]
  newer = day_after(others[each(0..others.size)])
  text = save_unheard(tab, newer)
  match each("play", "undo", "start over") {
    "play" => click_cell(tab, cell_at(6, 8))
    "undo" => tab.click("Undo")
    else => {
      tab.click("Start over")
      tab.click("Clear the beach")
    }
  }

  expect tab.stored(:local, "logbook") == text
  expect_to_show(tab, newer)
  expect tab.is_visible(changed_elsewhere)
}

test "a game that changed unheard on another level is kept, and doesn't hold up this one" {
  tab = open_muted("/?puzzle=1")
  _ = save_unheard(tab, day_after([cell_at(4, 5), cell_at(1, 1)]))
  play_at(tab, cell_at(3, 2))
  expect tab.is_visible("Solved!")
  tab.visit("/?beach=1")
  expect_to_show(tab, day_after([cell_at(4, 5), cell_at(1, 1)]))
}
