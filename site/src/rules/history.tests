import random
import ./grid { cells }
import ./level { Level }

test "any game can be undone to its start, one turn at a time" (level: Level, seed: u32) {
  var rng = random.new(seed), game = level.replay([]), earlier = List<Game>()
  for cell in rng.sample(cells, cells.size) {
    before = copy game
    if game.play(Play { card: rng.below(4), cell }) is not none { earlier.push(before) }
  }

  for before in reverse earlier {
    game = level.undo(game) else panic("there was a turn to undo")
    expect game == before
  }

  expect level.undo(game) is none
}
