// Which level is open, and how its game stands. The address chooses the level, and the game is
// worked out from what's saved, so two tabs on one level always agree.
import locale
import router
import widgets/toasts
import ../rules/game { Game, Play, Turn }
import ../rules/level { Level, PuzzleNumber }
import ./saves

const caught_up = "This game had changed in another tab, so here it is as it stands now."

// This is read once, so that midnight doesn't take away a game that's being played.
var first_beach = todays_beach()

pub live open_level = level_in_address() else @first_beach

pub live records = saves.records

live plays = @records.visit(@open_level).plays

pub live current = @open_level.replay(@plays)

pub fn todays_beach() -> Level {
  today = locale.local_date(Clock.now()) else panic("the clock is outside the calendar")
  level.beach_on(today)
}

pub fn new_beach() -> Level { :beach(u32(Random.below(1_000_000))) }

pub fn address_of(chosen: Level) -> Href {
  match chosen {
    :beach(number) => "?beach={number}"
    :puzzle(number) => "?puzzle={number}"
  }
}

pub fn go_to(chosen: Level) { router.push(address_of(chosen)) }

fn level_in_address() -> Level? {
  if router.query("puzzle") is some(text) { return :puzzle(try PuzzleNumber.of(try text.to_int())) }
  :beach(try u32.of(try router.query("beach")?.to_int()))
}

pub fn make(play: Play) -> Turn? {
  var next = copy @current
  turn = try next.play(play)
  if save(@open_level, next) { turn } else { none }
}

pub fn undo() {
  if @open_level.undo(@current) is some(earlier) { _ = save(@open_level, earlier) }
}

pub fn start_over(cleared: Level) { _ = save(cleared, cleared.replay([])) }

// A tab that was frozen may not have heard of another's turns. Then this only catches up with them,
// and returns false.
fn save(played: Level, next: Game) -> Bool {
  seen = copy @records.visit(played).plays
  if saves.record_over(seen, played, next) { return true }
  toasts.show(caught_up)
  false
}

// Does just that catching up, and likewise returns false if the level's game had changed.
pub fn catch_up(played: Level) -> Bool {
  seen = copy @records.visit(played).plays
  saves.catch_up()
  is_as_seen = @records.visit(played).plays == seen
  if not is_as_seen { toasts.show(caught_up) }
  is_as_seen
}
