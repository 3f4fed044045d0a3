// What's remembered of each level that has been played.
import json { Json }
import ./game { Game, Play }
import ./level { Level }

pub data Visit { level: Level, plays: List<Play> = [], best_chain: Size = 0, best_joy: Int = 0 }
pub Visit is Json

// The latest visit comes first.
pub data Logbook { visits: List<Visit> = [] }
pub Logbook is Json

pub fn Logbook.visit(self, level: Level) -> Visit {
  claim result.level == level
  claim if @visits.any(visit => visit.level == level) {
    @visits.has(result)
  } else {
    result.plays.is_empty() and result.best_chain == 0 and result.best_joy == 0
  }

  @visits.first_where(visit => visit.level == level) else Visit { level }
}

// The records stand even if the turns that set them are undone.
pub fn Logbook.record(edit self, level: Level, game: Game) {
  claim @visit(level).plays == game.plays() and @visits[0].level == level
  claim @visit(level).best_chain == max(old @visit(level).best_chain, game.longest_chain)
  claim @visit(level).best_joy == max(old @visit(level).best_joy, game.joy)

  // Playing one level never costs anyone their game or their records on another.
  claim every other: Level { other == level or @visit(other) == old @visit(other) }
  claim @visits[1..] == (old @visits).filter(visit => visit.level != level)

  earlier = @visit(level)
  @visits.retain(visit => visit.level != level)
  @visits.insert(0, Visit {
    level,
    plays: game.plays(),
    best_chain: max(earlier.best_chain, game.longest_chain),
    best_joy: max(earlier.best_joy, game.joy),
  })
}

// Records a game only if the level still has the plays that the player has `seen`.
pub fn Logbook.record_over(edit self, seen: [Play], level: Level, game: Game) -> Bool {
  claim result == (old @visit(level).plays == seen)
  claim if result { @visit(level).plays == game.plays() } else { identical(self, old self) }
  claim @visit(level).best_chain >= old @visit(level).best_chain
  claim @visit(level).best_joy >= old @visit(level).best_joy
  claim every other: Level { other == level or @visit(other) == old @visit(other) }

  if @visit(level).plays != seen { return false }
  @record(level, game)
  true
}
