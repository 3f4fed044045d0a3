import ./board/board { Board }
import ./panel/hand { Hand }
import ./panel/notes { Notes }
import ./panel/scoreboard { Scoreboard }
import ./rules/day { Tide, tide_after }
import ./sea { Sea }
import ./state/playback
import ./state/session

live tide: Tide? = if session.open_level is :beach(_) {
  tide_after(session.current.turns.size)
} else {
  none
}

view Page() {
  <div class="page light tide-{(@tide else :morning).name}">
    <Sea>""</Sea>
    <main>
      <div class="heading">
        <h2>{session.open_level.title()}</h2>
        if @tide is some(tide) { <span class="tide">"{tide.name} tide"</span> }
      </div>
      <Scoreboard shown={playback.shown_game}/>
      <div class="shore"><Board/></div>
      <div class="panel">
        <Hand/>
        <Notes/>
      </div>
    </main>
  </div>
}
