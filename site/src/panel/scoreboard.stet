// The longest chain, the joy and the turns that are left.
import icons { Icon }
import ../rules/game { Game }
import ../state/session

pub view Scoreboard(shown: Game) {
  <section class="scoreboard paper" aria-label="Score">
    <dl>
      <div><dt>"Longest chain"</dt><dd class="longest">"{shown.longest_chain}"</dd></div>
      <div><dt>"Joy"</dt><dd>{shown.joy.with_commas()}</dd></div>
      <div><dt>"Turns left"</dt><dd>"{shown.turns_left}"</dd></div>
    </dl>
    <ul class="goals">
      for goal in session.open_level.goals() {
        is_met = shown.longest_chain >= goal
        <li class.met={is_met}>
          <Icon name={icons.star}/>
          "Chain of {goal}"
          if is_met { <span class="sr-only">", done"</span> }
        </li>
      }
    </ul>
  </section>
}
