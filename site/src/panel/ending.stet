// What takes the hand's place when a game is over.
import browser
import widgets/toasts
import ../rules/game { Game }
import ../rules/level { PuzzleNumber }
import ../state/controls
import ../state/hint_counts
import ../state/session
import ../words { star_rating }

live stars = session.open_level.stars(session.current.longest_chain)

// The ending's buttons appear where Skip was. Stet drops the rest of a double click there for half
// a second, but a triple click can take longer.
fn drop_repeated_clicks(ending: HTMLElement) {
  ending.on_click(event => if event.detail > 1 { event.stop_propagation() }, capture: true)
}

pub view Ending() {
  <section class="ending paper" aria-label="Result" on.mount={drop_repeated_clicks(element)}>
    match session.open_level {
      :beach(_) => <EndOfDay played={session.current}/>
      :puzzle(number) => <EndOfPuzzle number={number} longest={session.current.longest_chain}/>
    }
    <button class="undo ghost small" on.click={controls.undo()}>"Undo the last turn"</button>
  </section>
}

table verdict(stars_won: Size) -> Str {
  0    => "A quiet day on the sand"
  1    => "A street on the move"
  2    => "The talk of the tide pools"
  else => "A shuffle for the ages"
}

view EndOfDay(played: Game) {
  live moves = played.turns.sum(turn => Int(turn.moves.size))

  <h3>{verdict(@stars)}</h3>
  <p>
    "The sun sets on a village of {played.village.crabs.size} crabs, after {@moves.with_noun("move", "moves")}."
  </p>
  <ChainChart
    lengths={played.turns.map(turn => Int(turn.moves.size))}
    longest={played.longest_chain}
  />
  <button class="primary" on.click={session.go_to(session.new_beach())}>"Try a new beach"</button>
  <div class="pair">
    <button on.click={controls.start_over()}>"Play again"</button>
    <button on.click={await copy_result(played)}>"Copy result"</button>
  </div>
}

view ChainChart(lengths: List<Int>, longest: Int) {
  <figure>
    <svg
      viewBox="0 0 {lengths.size * 13} 96"
      role="img"
      aria-label={lengths.map(length => "{length}").join(", ")}
    >
      for turn, length in lengths key turn {
        height = 2 + 80 * length / max(longest, 1)
        <rect
          class.best={length == longest}
          x={turn * 13 + 1}
          y={96 - height}
          width="11"
          height={height}
          rx="2"
        />
        if length > 0 {
          <text x={F64(turn * 13) + 6.5} y={93 - height}>"{length}"</text>
        }
      }
    </svg>
    <figcaption>"Your chains, turn by turn"</figcaption>
  </figure>
}

fn copy_result(played: Game) {
  rating = star_rating(session.open_level, @stars)
  link =
    "{window.location.origin}{window.location.pathname}{session.address_of(session.open_level)}"
  hint_counts.read_again()
  hints = if session.open_level is :beach(number) { hint_counts.used(number) } else { 0 }
  help = if hints == 0 { "" } else { ", with {hints.with_noun("hint", "hints")}" }
  boast = "A chain of {played.longest_chain}, and {played.joy.with_commas()} joy{help}."
  if await Clipboard.write("🦀 {rating} {boast} Can you beat it? {link}") {
    toasts.show("Copied, with a link to this beach.", kind: :success)
  } else {
    toasts.show("This browser wouldn't copy it.", kind: :error)
  }
}

view EndOfPuzzle(number: PuzzleNumber, longest: Size) {
  if @stars == 0 {
    <h3>"Not quite"</h3>
    <p>"Your longest chain was {longest}, and the goal is {level.puzzle(number).goal}."</p>
    <button class="primary" on.click={controls.start_over()}>"Try again"</button>
  } else {
    <h3>"Solved!"</h3>
    <p>"One shell gave {longest} crabs a bigger home."</p>
    if PuzzleNumber.of(number + 1) is some(next) {
      <button class="primary" on.click={session.go_to(:puzzle(next))}>"Next puzzle"</button>
    } else {
      <button class="primary" on.click={session.go_to(session.todays_beach())}>
        "Go to today's beach"
      </button>
    }
  }
}
