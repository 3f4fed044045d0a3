// What would happen if the piece in hand were set down where the player is pointing.
import ../rules/beach { food }
import ../rules/game { Turn }
import ../rules/grid { Cell, distance, row }
import ../rules/outlook { Prospect }
import ./geometry { Point, board_width, center, route }
import ./scenery { lane_network }
import ./tile_art { Lane, TileArt }
import ./tracks { side_by_side }

// This is drawn under the scenery, and the marks are drawn over the crabs.
pub view Ghost(turn: Turn) {
  <g class="ghost-piece">
    if turn.tile == :lane {
      <Lane path={lane_network(turn.after.beach)}/>
    } else {
      <g transform={center(turn.play.cell).translate()}><TileArt tile={turn.tile}/></g>
    }
  </g>
}

pub view Marks(turn: Turn) {
  live routes = side_by_side(turn.moves.map(move => {
    route(turn.after.beach, turn.before.crabs[move.crab].home, move.into.cell)
  }))

  for i, points in @routes key i { <Arrow points={points}/> }

  // The numbers come after all of the arrows, so that no arrow hides one.
  for i, points in @routes key i {
    <g class="arrow-number" transform={tail_of(points).translate()}>
      <circle r="12"/>
      <text y="5.5">"{i + 1}"</text>
    </g>
  }
  for crab in turn.before.crabs key crab.home {
    extra = food(turn.tile, distance(turn.play.cell, crab.home))
    if extra > 0 {
      <Tag at={center(crab.home)} drop={-42.0} words={"+{extra}"} class="meal"/>
    }
  }
  <Labels turn={turn}/>
}

const label_margin = 74.0

// The labels stay on the beach, and on the side that the first arrow doesn't come from.
view Labels(turn: Turn) {
  live middle = center(turn.play.cell)
  live at = Point { ..@middle, x: @middle.x.clamp(label_margin, board_width - label_margin) }
  live side = label_side(turn)

  if turn.tile is :shell(_) {
    <Tag at={@at} drop={42.0 * @side} words={"Chain {turn.moves.size}"} class="length"/>
  }
  <Tag
    at={@at}
    drop={if turn.tile is :shell(_) { 80.0 * @side } else { 48.0 }}
    words="Tap again"
    class="tap-again"
  />
}

fn label_side(turn: Turn) -> F64 {
  if approach(turn) is some(from) and from.y > center(turn.play.cell).y { -1.0 } else { 1.0 }
}

// Where the last leg of the first arrow comes from.
fn approach(turn: Turn) -> Point? {
  move = try turn.moves.first()
  points = route(turn.after.beach, turn.before.crabs[move.crab].home, move.into.cell)
  points[points.size - 2]
}

// Where next turn's chain would start. The tag keeps away from the labels of the play itself, and
// leaves the middle of its cell for "Try here" or an arrow.
pub view Then(prospect: Prospect, turn: Turn) {
  live rows_down = row(prospect.shell.cell) - row(turn.play.cell)
  live side = if @rows_down == 0 { -label_side(turn) } else { F64(@rows_down.clamp(-1, 1)) }

  <g class="then" transform={center(prospect.shell.cell).translate()}>
    <Tag at={Point { x: 0.0, y: 0.0 }} drop={33.0 * @side} words={"Then {prospect.length}"}/>
  </g>
}

// When a piece is previewed on the cell, the tag moves clear of it, its labels and its first arrow.
pub view HintMark(cell: Cell, preview: Turn?) {
  live aside = if preview is some(turn) and turn.play.cell == cell {
    x = approach(turn).map(from => if from.x < center(cell).x { 34.0 } else { -26.0 })
    Point { x: x else 0.0, y: -46.0 * label_side(turn) }
  } else {
    Point { x: 0.0, y: 0.0 }
  }

  <g class="hint-mark" transform={center(cell).translate()}>
    <Tag at={@aside} drop={0.0} words="Hint"/>
  </g>
}

pub view Suggestion(at: Point) {
  <g class="suggestion" transform={at.translate()}>
    <circle r="38"/>
    <text y="-3">"Try"</text>
    <text y="17">"here"</text>
  </g>
}

// An arrow stops this far short of each shell's center, to leave its number clear.
const arrow_gap = 32.0

fn tail_of(points: [Point]) -> Point { points[0].toward(points[1], arrow_gap) }

pub view Arrow(points: List<Point>) {
  live tail = tail_of(points)
  live bend = points[points.size - 2]
  live tip = points[points.size - 1].toward(@bend, arrow_gap)
  live shaft = "M" + ([@tail] + points[1..points.size - 1] + [@tip]).map(it => it.pair()).join("L")
  live degrees = (@tip.y - @bend.y).atan2(@tip.x - @bend.x).to_degrees()

  <g class="arrow">
    <path class="halo" d={@shaft}/>
    <path
      class="head"
      d="M6 0L-12-11V11Z"
      transform="{@tip.translate()} rotate({@degrees.to_fixed(0)})"
    />
    <path class="shaft" d={@shaft}/>
  </g>
}

view Tag(at: Point, drop: F64, words: Str, ...g) {
  live width = F64(words.size) * 9.5 + 20.0

  <g transform="{at.translate()} translate(0 {drop})" ...>
    <rect x={-@width / 2.0} y="-13" width={@width} height="26" rx="13"/>
    <text y="6">{words}</text>
  </g>
}
