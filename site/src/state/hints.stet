// Asking for a hint, and the one that's marked on the beach.
import widgets/toasts
import ../rules/game { Play }
import ../rules/level { Level }
import ./controls
import ./hint_counts
import ./session

var given: (Level, Play)? = none

pub live marked: Play? = if @given is some((played, play)) and played == session.open_level {
  play
} else {
  none
}

// This goes up with each asking, so that a screen reader hears the same hint again.
pub var times_shown = 0

// A puzzle's hints aren't counted.
pub live left: Int? = if session.open_level is :beach(number) {
  hint_counts.left(number)
} else {
  none
}

pub fn ask() {
  // Asking saves nothing but a beach's count, so it can't change a game or a record.
  claim never uses Storage.set except [hint_counts.spend]

  if session.current.is_over() or not session.catch_up(session.open_level) { return }
  if @marked is none { find_hint(session.open_level) }
  play = copy @marked else return
  @times_shown += 1
  controls.hold(play.card)
  controls.aim_at(play.cell)
  Window.focus("cell-{play.cell}")
}

fn find_hint(played: Level) {
  hint_counts.read_again()
  if @left == 0 { return refuse("No hints left on this beach.") }
  match played.hint(session.current) {
    :no_chain => refuse("No chain in sight.")
    :undo(turns) =>
      refuse("This can't be solved from here. Undo {turns.with_noun("turn", "turns")}.")
    :play(play) => {
      if played is :beach(number) and not hint_counts.spend(number) {
        return refuse("Hints can't be counted on this device, so there's none for now.")
      }

      mark(played, play)
    }
  }
}

pub fn mark(played: Level, play: Play) {
  refuse.stop()
  @given = (played, play)
}

// The toast goes when this stops, so that it can't outlast the game that it's true of.
action refuse(reason: Text) {
  restart if running

  _ = await toasts.show_with_button(reason, "OK", kind: :warning)
}

task forget_when_stale {
  restart on session.open_level, session.current

  refuse.stop()
  @given = none
}
