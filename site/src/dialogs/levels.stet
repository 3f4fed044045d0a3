// Where to play next, and how earlier beaches went.
import fields
import icons { Icon }
import extra/data_table
import widgets/dialog
import ../rules/day { turns_in_a_day }
import ../rules/level { Level, puzzle_count }
import ../rules/logbook { Visit }
import ../state/hint_counts
import ../state/removals
import ../state/saves
import ../state/session
import ../words { level_title, star_rating }

data PastBeach { number: u32, stars: Int, chain: Int, joy: Int, turns: Int, hints: Int }
PastBeach is fields.Fields

fn past_beach(visit: Visit) -> PastBeach? {
  :beach(number) = visit.level else return none
  PastBeach {
    number,
    stars: visit.level.stars(visit.best_chain),
    chain: visit.best_chain,
    joy: visit.best_joy,
    turns: visit.plays.size,
    hints: hint_counts.used(number),
  }
}

fn past_beaches() -> List<PastBeach> {
  listed = session.records.beaches(hint_counts.counts.keys(), removals.beaches)
  listed.filter_map(visit => past_beach(visit))
}

pub view Levels(on.close) {
  fn choose(chosen: Level) {
    session.go_to(chosen)
    on.close()
  }

  <dialog.Dialog class="levels" aria-label="Beaches and puzzles" on.close={on.close()}>
    <div class="stack">
      <div class="row">
        <h2>"A day at the beach"</h2>
        <button class="ghost icon end" aria-label="Close" on.click={on.close()}>
          <Icon name={icons.x}/>
        </button>
      </div>
      <p class="muted">
        "Build a street in {turns_in_a_day} turns. Any game that you leave will wait for you."
      </p>
      <div class="row">
        <button class="primary" on.click={choose(session.todays_beach())}>
          <Icon name={icons.sun}/>"Today's beach"
        </button>
        <button on.click={choose(session.new_beach())}>
          <Icon name={icons.dices}/>"New beach"
        </button>
      </div>
      <h2>"Puzzles"</h2>
      <div class="puzzles">
        for number in 1..=puzzle_count {
          <PuzzleButton puzzle={Level.puzzle(number)} on.choose={choose(value)}/>
        }
      </div>
      <h2>"Your beaches"</h2>
      <PastBeaches on.choose={choose(value)}/>
    </div>
  </dialog.Dialog>
}

view PuzzleButton(puzzle: Level, on.choose: Level) {
  live is_solved = puzzle.stars(session.records.visit(puzzle).best_chain) > 0

  <button class="puzzle plain" class.solved={@is_solved} on.click={on.choose(puzzle)}>
    <b>{level_title(puzzle)}</b>
    <small>
      if @is_solved { " ★ Solved" } else { " Chain of {puzzle.goals()[0]}" }
    </small>
  </button>
}

view PastBeaches(on.choose: Level) {
  live columns = [
    data_table.column("number", "Beach"),
    data_table.column("stars", "Stars", width: 72),
    data_table.column("chain", "Best chain", width: 104, numeric: true),
    data_table.column("joy", "Best joy", width: 88, numeric: true),
    data_table.column("turns", "Turns played", width: 116, numeric: true),
    data_table.column("hints", "Hints", width: 68, numeric: true),
    data_table.actions_column("Remove", width: 96),
  ]
  live beaches = past_beaches()
  live table = data_table.table(@beaches, beach => "{beach.number}", @columns, is_paged: false)

  // A tab that was frozen may not have heard of a removal, or may have heard of only a part.
  task catch_up {
    restart on session.records, hint_counts.counts

    saves.catch_up()
    removals.read_again()
  }

  <data_table.Table
    table={@table}
    class="beaches"
    label="Your beaches"
    tabindex="-1"
    empty="The beaches that you play will be listed here."
  >
    view cell(beach, field) {
      if field == "number" {
        <button class="link" on.click={on.choose(:beach(beach.number))}>
          {level_title(:beach(beach.number))}
        </button>
      } else if field == "stars" {
        <span class="stars" role="img" aria-label={beach.stars.with_noun("star", "stars")}>
          {star_rating(:beach(beach.number), beach.stars)}
        </span>
      } else if field == "joy" {
        {beach.joy.with_commas()}
      } else if field == "actions" {
        <button
          class="small"
          aria-label="Remove {level_title(:beach(beach.number))}"
          on.click={removals.remove(beach.number)}
        >
          "Remove"
        </button>
      } else {
        "{@table.cell_text(beach, field)}"
      }
    }
  </data_table.Table>
}
