// Acts out a turn that has already been played and saved, so stopping early loses nothing.
import ../board/script { Scene }
import ../rules/game { Game, Turn }
import ./session
import ./sound

data Show { before: Game, after: Game }

var show: Show? = none

pub var scene: Scene? = none

// How far the scene's walkers have got, from 0 to 1.
pub var progress = 0.0

// A chain that has just finished.
pub var cheered: Turn? = none

pub live is_playing = @scene is not none

// The score waits for the crabs, so as not to give away the ending.
pub live shown_game = if @is_playing and @show is some(show) {
  show.before
} else {
  session.current
}

pub action perform(turn: Turn, before: Game) {
  restart if running

  @show = Show { before, after: session.current }
  @cheered = none
  sound.thud()
  if not Window.matches_media("(prefers-reduced-motion: reduce)") {
    for next in script.script(turn) { await act_out(next) }
  }

  @scene = none
  if turn.moves.size < 2 { return }
  @cheered = turn
  sound.flourish(turn.moves.size)
  await sleep(1800ms)
  @cheered = none
}

fn act_out(next: Scene) {
  moves_shown = @scene?.links.size else 0
  if next.links.size > moves_shown { sound.move_in(moves_shown) }
  @scene = next
  @progress = 0.0
  start = await Window.next_frame()
  while @progress < 1.0 {
    now = await Window.next_frame()
    @progress = min((now - start) / F64(next.walk.ms()), 1.0)
  }

  await sleep(next.pause)
}

pub fn cut_short() {
  perform.stop()
  @scene = none
  @cheered = none
}

// Undo, another level or another tab can each replace the game that's being acted out.
task stop_when_stale {
  restart on session.current

  if @show is some(show) and show.after != session.current { cut_short() }
}
