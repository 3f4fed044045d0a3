// Which level is open, and how its game stands. The address chooses the level, and the game is
// worked out from what's saved, so two tabs on one level always agree.
import locale
import router
import storage
import ../rules/game { Game, Play, Turn }
import ../rules/level { Level, PuzzleNumber }
import ../rules/logbook { Logbook }

live saved = storage.slot("logbook", Logbook {})

// This is read once, so that midnight doesn't take away a game that's being played.
var first_beach = todays_beach()

pub live open_level = level_in_address() else @first_beach

pub live records = @saved.value

live plays = @records.visit(@open_level).plays

pub live current = @open_level.replay(@plays)

pub fn todays_beach() -> Level {
  today = locale.local_date(Clock.now()) else panic("the clock is outside the calendar")
  level.beach_on(today)
}

pub fn new_beach() -> Level { :beach(u32(Random.below(1_000_000))) }

pub fn address_of(chosen: Level) -> Href {
  match chosen {
    :beach(number) => "?beach={number}"
    :puzzle(number) => "?puzzle={number}"
  }
}

pub fn go_to(chosen: Level) { router.push(address_of(chosen)) }

fn level_in_address() -> Level? {
  if router.query("puzzle") is some(text) { return :puzzle(try PuzzleNumber.of(try text.to_int())) }
  :beach(try u32.of(try router.query("beach")?.to_int()))
}

pub fn make(play: Play) -> Turn? {
  var next = copy @current
  turn = try next.play(play)
  save(@open_level, next)
  turn
}

pub fn undo() {
  if @open_level.undo(@current) is some(earlier) { save(@open_level, earlier) }
}

pub fn start_over(cleared: Level) { save(cleared, cleared.replay([])) }

fn save(played: Level, next: Game) { @saved.change(it => it.record(played, next)) }
