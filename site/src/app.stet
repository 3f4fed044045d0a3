import icons { Icon }
import widgets/dialog
import widgets/toasts
import widgets/tooltips
import ./board/board { Board }
import ./dialogs/help { Help }
import ./dialogs/levels { Levels }
import ./keys
import ./panel/ending { Ending }
import ./panel/hand { Hand }
import ./panel/notes { Announcer, Notes }
import ./panel/scoreboard { Scoreboard }
import ./rules/day { Tide, tide_after }
import ./rules/level
import ./sea { Sea }
import ./state/controls
import ./state/hint_counts
import ./state/hints
import ./state/panel_height
import ./state/playback
import ./state/presses
import ./state/removals
import ./state/saves
import ./state/session
import ./state/sound { Speaker, WebAudio }
import ./words { level_title }

with Speaker = WebAudio {}

// Starting over can't be undone, so no button or key may clear a beach without asking.
claim before session.start_over(cleared) { dialog.confirm returned true or cleared is :puzzle(_) }

// Nor may any remove a beach without asking, or drop its entry while its hints could still list it.
claim before removals.note(_) { dialog.confirm returned true }

claim before saves.drop_entry(beach) {
  dialog.confirm returned true and removals.note(beach) returned true
}

// A beach's hint is marked only once it has been counted.
claim before hints.mark(played, _) {
  if played is :beach(number) { hint_counts.spend(number) returned true }
}

// No button or key may spend a hint or a turn with a press that's only meant to hurry the crabs.
claim before hints.ask() { presses.meaning_of returned :spend }

claim before controls.set_down(_) { presses.meaning_of returned :spend }

type Dialog = levels | help

var open_dialog: Dialog? = none

live tide: Tide? = if session.open_level is :beach(_) {
  tide_after(session.current.turns.size)
} else {
  none
}

view Page() {
  <div
    class="page light tide-{(@tide else :morning).name}"
    on.keydown={keys.press(event)}
    on.pointerdown={presses.hear_touchdown(event)}
  >
    <Sea><Toolbar/></Sea>
    <main>
      <div class="heading">
        <h2>{level_title(session.open_level)}</h2>
        if @tide is some(tide) { <span class="tide">"{tide.name} tide"</span> }
        if session.open_level is :puzzle(number) { <p class="tip">{level.puzzle(number).tip}</p> }
      </div>
      <Scoreboard shown={playback.shown_game}/>
      <div class="shore"><Board/></div>
      <div class="panel" tabindex="-1">
        <div id="panel-contents" style.min-height="{panel_height.least}px">
          if playback.shown_game.is_over() {
            <Ending/>
          } else {
            <Hand/>
            <Notes/>
          }
        </div>
      </div>
    </main>
    if @open_dialog == :levels { <Levels on.close={@open_dialog = none}/> }
    if @open_dialog == :help { <Help on.close={@open_dialog = none}/> }
    <Announcer/>
    <dialog.ConfirmDialog/>
    <toasts.ToastList class.over-levels={@open_dialog == :levels}/>
    <tooltips.Tooltips/>
  </div>
}

view Toolbar() {
  <div class="toolbar">
    <button on.click={@open_dialog = :levels}>
      <Icon name={icons.map}/><span>"Beaches and puzzles"</span>
    </button>
    <button on.click={@open_dialog = :help}>
      <Icon name={icons.life_buoy}/><span>"How to play"</span>
    </button>
    <button
      aria-label="Sound"
      data-tip="Sound"
      aria-pressed={sound.is_on}
      on.click={sound.toggle()}
    >
      <Icon name={if sound.is_on { icons.volume_2 } else { icons.volume_x }}/>
    </button>
  </div>
}
