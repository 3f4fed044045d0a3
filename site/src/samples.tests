// The saves, rows and notices that several of the page's tests share. The words are spelled out,
// and not taken from the page's code, so that a change to them is noticed.
import json
import ./rules/game { Game, Play }
import ./rules/level { Level }
import ./rules/logbook { Logbook }

// This is just as the first published version saved it: beach 20270108, and then puzzle 3.
pub const old_save: Str = embed "state/golden/first_logbook.json"

// The old save, with a 7 where an entry should be.
pub const damaged_save: Text = old_save.replace("1453},", "1453},7,")

pub const not_a_logbook = "[not a logbook"

// Beach 1, after the first piece has been played on each of these cells.
pub fn day_after(played_cells: [Int]) -> Game {
  Level.beach(1).replay(played_cells.map(cell => Play { card: 0, cell }))
}

// A save that has just this game in it.
pub fn save_of(level: Level, game: Game) -> Text {
  var logbook = Logbook {}
  logbook.record(level, game)
  json.encode(logbook)
}

// Rows of "Your beaches": the old save's, Beach 1 after row 4, cell 5, and Beach 2 after row 5,
// cell 7.
pub const january_8 = "January 8, 2027 ★☆☆ 7 1,453 24 0 Remove"
pub const beach_1 = "Beach 1 ☆☆☆ 4 64 1 0 Remove"
pub const beach_2 = "Beach 2 ☆☆☆ 2 14 1 0 Remove"
pub const no_beaches = "The beaches that you play will be listed here."

pub const changed_elsewhere =
  "This game had changed in another tab, so here it is as it stands now."

pub const one_set_aside = "1 saved game couldn't be read, and has been set aside."
pub const all_set_aside = "Your saved games couldn't be read, and have been set aside."
pub const not_saved = "Your changes couldn't be saved on this device."
pub const not_removed = "That beach couldn't be removed on this device."
pub const no_hints_left = "No hints left on this beach."
pub const undo_one_turn = "This can't be solved from here. Undo 1 turn."
