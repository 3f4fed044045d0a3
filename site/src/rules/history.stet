// A game is saved as its plays, and is worked out again from its `start`, before any turn.
import ./game { Game, Play }

// A spec function can't call `Game.play` itself, since that edits its game.
pub fn after(take game: Game, play: Play) -> Game? {
  _ = try game.play(play)
  game
}

// What comes of making every one of `plays`, or none if one of them isn't allowed.
spec fn played_out(start: Game, plays: [Play]) -> Game? {
  last = plays.last() else return start
  after(try played_out(start, plays[..plays.size - 1]), last)
}

// A damaged save can't make a village that breaks the rules. It just stops at the first play that
// isn't allowed.
pub fn replay(start: Game, plays: [Play]) -> Game {
  require start.turns.is_empty()
  claim result.turns.size <= plays.size and result.plays() == plays[..result.turns.size]
  claim identical(played_out(start, plays[..result.turns.size]), some(result))

  // No turn that was really played is lost.
  claim if played_out(start, plays) is some(played) { identical(result, played) }

  var game = start
  for done, play in plays {
    invariant game.turns.size == done and game.plays() == plays[..done]
    invariant identical(played_out(start, plays[..done]), some(game))

    proof beginnings_are_allowed(start, plays, done + 1)
    if game.play(play) is none { break }
  }

  game
}

// The game just as it was before the last of `plays`, or none if there are none.
pub fn undo(start: Game, plays: [Play]) -> Game? {
  require start.turns.is_empty()
  claim (result is none) == plays.is_empty()
  claim if result is some(earlier) and played_out(start, plays) is not none {
    identical(played_out(start, plays[..plays.size - 1]), result)
      and earlier.plays() == plays[..plays.size - 1]
  }

  if plays.is_empty() { return none }
  replay(start, plays[..plays.size - 1])
}

proof fn beginnings_are_allowed(start: Game, plays: [Play], count: Size) {
  require count <= plays.size
  claim if played_out(start, plays) is not none { played_out(start, plays[..count]) is not none }

  if count < plays.size {
    beginnings_are_allowed(start, plays[..plays.size - 1], count)
  }
}
