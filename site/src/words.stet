// What the page calls things.
import locale
import ./board/tile_art { species }
import ./rules/beach { Tile, food }
import ./rules/chain { CrabId }
import ./rules/game { Turn }
import ./rules/grid { Cell, column, distance, row }
import ./rules/level { Level }
import ./rules/outlook { Outlook }
import ./rules/rescue { Loss }
import ./rules/village { Village }

const names: List<Text> = [
  "Pip", "Mabel", "Otto", "Nori", "Basil", "Pearl", "Gus", "Dot", "Claude", "Fig", "Ida", "Monty",
  "Olive", "Ziggy", "Bea", "Rufus", "Hazel", "Kip", "Lulu", "Ernie", "Tess", "Wally", "Juno",
  "Sid", "Vera",
]

pub fn crab_name(id: CrabId) -> Text { names[id % names.size] }

pub fn level_title(named: Level) -> Text {
  if named.date() is some(date) { return locale.date(date, style: :long) }
  match named {
    :beach(number) => "Beach {number}"
    :puzzle(number) => "{number}. {level.puzzle(number).name}"
  }
}

pub fn star_rating(played: Level, stars: Size) -> Text {
  "★".repeat(stars) + "☆".repeat(played.goals().size - stars)
}

pub fn tile_name(tile: Tile) -> Text {
  match tile {
    :sand => "Open sand"
    :rock => "Rock"
    :lane => "Lane"
    :pool => "Pool"
    :weed => "Weed"
    :shell(size) => "{species(size).title} {size}"
  }
}

pub fn place_name(cell: Cell) -> Text { "Row {row(cell) + 1}, cell {column(cell) / 2 + 1}" }

pub fn cell_label(village: Village, cell: Cell) -> Text {
  place = place_name(cell)
  id = village.resident(cell) else return "{place}: {tile_name(village.beach[cell])}"
  crab = village.crabs[id]
  "{place}: {crab_name(id)}, size {crab.size}, squeeze {crab.squeeze}"
}

pub fn tile_help(tile: Tile) -> Text {
  match tile {
    :sand => "A crab can cross one cell of bare sand on its way to a shell."
    :rock => "Crabs have to walk around it."
    :lane => "Crabs can cross any length of lane, so it brings far neighbors within reach."
    :pool => "Crabs within two cells grow 1 more each turn. Nobody can walk through it."
    :weed => "Crabs next to it grow 2 more each turn. Nobody can walk through it."
    :shell(size) => "Crabs smaller than {size} line up for it, and the most cramped one moves in."
  }
}

pub fn outcome(turn: Turn) -> Text {
  if turn.tile == :lane { return "a new lane" }
  if turn.tile is :shell(_) {
    return if turn.moves.is_empty() { "no chain" } else { "a chain of {turn.moves.size}" }
  }

  fed = turn.before.crabs.count(crab => food(turn.tile, distance(turn.play.cell, crab.home)) > 0)
  "food for {fed.with_noun("crab", "crabs")}"
}

pub fn next_turn(outlook: Outlook) -> Text? {
  match outlook {
    :last_turn => none
    :no_chain => "Next turn: no chain."
    :chain(best) =>
      "Next turn: a chain of {best.length}, with {tile_name(:shell(best.shell.size))}."
  }
}

pub fn loss_notice(loss: Loss) -> Text? {
  match loss {
    :nothing => none
    :entries(1) => "1 saved game couldn't be read, and has been set aside."
    :entries(count) => "{count} saved games couldn't be read, and have been set aside."
    :everything => "Your saved games couldn't be read, and have been set aside."
  }
}
