// The rules, with pictures.
import icons { Icon }
import widgets/dialog
import widgets/shortcuts
import ../board/crab_art { CrabArt }
import ../board/geometry { Point }
import ../board/preview { Arrow }
import ../board/tile_art { TileArt, TileIcon }
import ../keys
import ../rules/beach { Tile }
import ../rules/chain { Crab }
import ../state/session
import ../words { tile_help, tile_name }

pub view Help(on.close) {
  fn learn_by_doing() {
    session.go_to(:puzzle(1))
    on.close()
  }

  <dialog.Dialog class="help" aria-label="How to play" on.close={on.close()}>
    <div class="stack">
      <div class="row">
        <h2>"How to play"</h2>
        <button class="ghost icon end" aria-label="Close" on.click={on.close()}>
          <Icon name={icons.x}/>
        </button>
      </div>
      <Street/>
      <Steps/>
      for tile in [Tile.weed, Tile.pool, Tile.lane] key tile_name(tile) {
        <div class="legend">
          <TileIcon tile={tile}/><p><b>"{tile_name(tile)}. "</b>{tile_help(tile)}</p>
        </div>
      }
      <p>
        "Stars are for your longest chain. Each chain also earns joy: its length, times all the squeeze that it relieves."
      </p>
      <Planning/>
      <details>
        <summary>"Keyboard"</summary>
        <p>"On the beach, the arrow keys move and Enter sets a piece down."</p>
        <shortcuts.Sheet commands={keys.commands}/>
      </details>
      <button class="primary" on.click={learn_by_doing()}>"Learn with the first puzzle"</button>
    </div>
  </dialog.Dialog>
}

view Steps() {
  <ol>
    <li>
      <b>"Set down a shell. "</b>
      "Every smaller crab within walking distance lines up for it. "
      "That's next door, or across one cell of bare sand."
    </li>
    <li>
      <b>"The most cramped crab moves in. "</b>
      "Red dots show its squeeze. A tie goes to the bigger crab, "
      "then to the one nearer the sea, then to the one on the left."
    </li>
    <li>
      <b>"Its old shell is offered next, "</b>
      "right where it was left. When nobody can use a shell, a newcomer comes ashore for it."
    </li>
    <li><b>"Everyone grows "</b>"one dot of squeeze each turn, and more near food."</li>
  </ol>
}

view Planning() {
  <p>
    <b>"Looking ahead. "</b>
    "Point at open sand, and numbered arrows show the chain. A crab who beats a bigger one "
    "“cuts in”. You're also told the longest chain that a shell in your hand could start next turn, "
    "and “Then 5” marks where a chain of 5 would start."
  </p>
  <p>
    <b>"Hints. "</b>
    "Hint, or H, chooses a piece and marks a cell, but never plays. On a beach, that's the play "
    "that allows the longest chain on this turn or the next. Each beach has three hints, which "
    "Undo and starting over don't give back. They show in your result, and cost no stars. "
    "Seeing a hint again is free while it's marked. In a puzzle, hints are unlimited, and lead to "
    "the goal or say how many turns to undo."
  </p>
}

fn house(size: Int) -> Point { Point { x: F64(110 * size), y: 0.0 } }

view Street() {
  <svg
    class="street"
    viewBox="60 -52 540 102"
    role="img"
    aria-label="Four crabs each move up a size"
  >
    for size in 1..=5 {
      <g transform={house(size).translate()}><TileArt tile={:shell(size)}/></g>
    }
    for size in 1..=4 {
      <CrabArt crab={Crab { home: size, size, squeeze: size + 2 }} at={house(size)}/>
    }
    for size in 1..=4 { <Arrow points={[house(size), house(size + 1)]}/> }
  </svg>
}
