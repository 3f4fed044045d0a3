// What's remembered of each level that has been played.
import json { Json }
import ./game { Game, Play }
import ./level { Level }

pub data Visit { level: Level, plays: List<Play> = [], best_chain: Size = 0, best_joy: Int = 0 }
pub Visit is Json

// The latest visit comes first.
pub data Logbook { visits: List<Visit> = [] }
pub Logbook is Json

pub fn Logbook.visit(self, level: Level) -> Visit {
  claim result.level == level
  claim if @visits.any(visit => visit.level == level) {
    @visits.has(result)
  } else {
    result.plays.is_empty() and result.best_chain == 0 and result.best_joy == 0
  }

  @visits.first_where(visit => visit.level == level) else Visit { level }
}

pub fn Logbook.has(self, level: Level) -> Bool { @visits.any(visit => visit.level == level) }

// The records stand even if the turns that set them are undone.
pub fn Logbook.record(edit self, level: Level, game: Game) {
  claim @visit(level).plays == game.plays() and @visits[0].level == level
  claim @visit(level).best_chain == max(old @visit(level).best_chain, game.longest_chain)
  claim @visit(level).best_joy == max(old @visit(level).best_joy, game.joy)

  // Playing one level never costs anyone their game or their records on another.
  claim every other: Level { other == level or @visit(other) == old @visit(other) }
  claim @visits[1..] == (old @visits).filter(visit => visit.level != level)

  earlier = @visit(level)
  @visits.retain(visit => visit.level != level)
  @visits.insert(0, Visit {
    level,
    plays: game.plays(),
    best_chain: max(earlier.best_chain, game.longest_chain),
    best_joy: max(earlier.best_joy, game.joy),
  })
}

// Records a game only if the level still has the plays that the player has `seen`.
pub fn Logbook.record_over(edit self, seen: [Play], level: Level, game: Game) -> Bool {
  claim result == (old @visit(level).plays == seen)
  claim if result { @visit(level).plays == game.plays() } else { identical(self, old self) }
  claim @visit(level).best_chain >= old @visit(level).best_chain
  claim @visit(level).best_joy >= old @visit(level).best_joy
  claim every other: Level { other == level or @visit(other) == old @visit(other) }

  // Only a turn on that very level gives it an entry, so nothing else brings back a removed beach.
  claim @has(level) == (old @has(level) or (result and not game.turns.is_empty()))
  claim every other: Level { other == level or @has(other) == old @has(other) }

  if @visit(level).plays != seen { return false }
  if @has(level) or not game.turns.is_empty() { @record(level, game) }
  true
}

pub fn Logbook.remove(edit self, beach: u32) {
  spec removed = Level.beach(beach)
  claim not @has(removed) and @visit(removed) == Visit { level: removed }
  claim @visits == (old @visits).filter(visit => visit.level != removed)

  // Removing a beach never costs anyone their game or their records on another, or on a puzzle.
  claim every other: Level { other == removed or @visit(other) == old @visit(other) }

  @visits.retain(visit => visit.level != :beach(beach))
}

// What "Your beaches" lists. A beach may have had a hint and no turn, and then has no entry.
pub fn Logbook.beaches(self, hinted: [u32], removed: Set<u32>) -> List<Visit> {
  claim every beach: u32 {
    result.any(visit => visit.level == :beach(beach))
      == (@has(:beach(beach)) or (hinted.has(beach) and not removed.has(beach)))
  }

  // Those with an entry come first, just as the logbook has them, and no puzzle is listed.
  spec entries = @visits.filter(visit => visit.level is :beach(_))
  claim result.size >= entries.size and result[..entries.size] == entries
  claim every visit in result { visit.level is :beach(_) }

  played = @visits.filter(visit => visit.level is :beach(_))
  listed = Set.of(played.map(visit => visit.level))
  only_hinted = hinted.filter(beach => not listed.has(:beach(beach)) and not removed.has(beach))
  played + only_hinted.map(beach => Visit { level: :beach(beach) })
}
