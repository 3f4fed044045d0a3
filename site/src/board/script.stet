// Turns a turn into scenes to act out. The rules have already decided everything by now.
import ../rules/chain { Crab, CrabId, Move }
import ../rules/game { Turn }
import ../rules/grid { Cell, row }
import ../rules/village { have_moved }
import ../words { crab_name }
import ./geometry { Point, center, route }
import ./plank { places_in_line }

// A crab that's out of its shell.
pub data Walker { key id: CrabId, path: List<Point> }

// A crab settling in, as the move with this number in its chain.
pub data Link { key number: Size, cell: Cell }

pub data Scene {
  caption: Text = "",
  crabs: List<Crab>,
  // The moves that were made before this scene.
  links: List<Link> = [],
  vacancy: Cell? = none,
  walkers: List<Walker> = [],
  // The places in the line, if there is one.
  line: List<Point> = [],
  walk: Duration = 0s,
  pause: Duration = 0s,
}

// Each crab that has moved by now has its new home and size, and the others have their old ones.
spec fn is_in_step(scene: Scene, turn: Turn) -> Bool {
  scene.links.size <= turn.moves.size
    and have_moved(scene.crabs, turn.before.crabs, turn.moves[..scene.links.size])
}

pub fn script(turn: Turn) -> List<Scene> {
  claim every scene in result { is_in_step(scene, turn) }

  // The show ends with every crab, even the newcomer, in the shell that the rules gave it.
  claim if turn.tile is :shell(_) {
    result.last() is some(last)
      and last.crabs.size == turn.after.crabs.size
      and every id, crab in turn.after.crabs { last.crabs[id].shell() == crab.shell() }
  }

  if turn.tile is not :shell(_) { return [] }
  var scenes = List<Scene>()
  var stage = Scene { crabs: turn.before.crabs, vacancy: turn.play.cell }
  for done, move in turn.moves {
    invariant stage.links.size == done and stage.crabs.size == turn.before.crabs.size
    invariant is_in_step(stage, turn)
    invariant every scene in scenes { is_in_step(scene, turn) }

    scenes.append(
      if move.line.size == 1 { [walk_in(stage, turn, move)] } else { line_up(stage, turn, move) }
    )
    stage.vacancy = stage.crabs[move.crab].home
    stage.crabs[move.crab] = Crab { home: move.into.cell, size: move.into.size }
    stage.links.push(Link { number: stage.links.size + 1, cell: move.into.cell })
  }

  scenes + [come_ashore(stage, turn)]
}

fn way_to_shell(turn: Turn, move: Move, id: CrabId) -> List<Point> {
  route(turn.after.beach, turn.before.crabs[id].home, move.into.cell)
}

fn walk_in(stage: Scene, turn: Turn, move: Move) -> Scene {
  path = way_to_shell(turn, move, move.crab)
  Scene {
    ..stage,
    caption: "{crab_name(move.crab)} moves up to size {move.into.size}.",
    walk: 250ms + 90ms * path.size,
    walkers: [Walker { id: move.crab, path }],
  }
}

// The crabs gather. Then one moves in, and the rest go home by the way that they came.
fn line_up(stage: Scene, turn: Turn, move: Move) -> List<Scene> {
  in_line = move.line.map(id => stage.crabs[id].home)
  at_home = stage.crabs.map(crab => crab.home).filter(home => not in_line.has(home))
  line = places_in_line(move.into.cell, move.line.size, at_home)
  var coming = List<Walker>(), going = List<Walker>()
  for place, id in move.line {
    var path = way_to_shell(turn, move, id)
    path[path.size - 1] = line[place]
    coming.push(Walker { id, path })
    going.push(Walker {
      id,
      path: if id == move.crab { [line[place], center(move.into.cell)] } else { path.reversed() },
    })
  }

  gathering = "{line.size} crabs line up for size {move.into.size}."
  verdict = "{crab_name(move.crab)} {why_chosen(turn, move)}, and moves in."
  [
    Scene { ..stage, caption: gathering, walkers: coming, line, walk: 400ms, pause: 350ms },
    Scene { ..stage, caption: verdict, walkers: going, walk: 400ms },
  ]
}

fn why_chosen(turn: Turn, move: Move) -> Str {
  crabs = turn.before.crabs
  as_cramped = move.line.count(id => crabs[id].squeeze == crabs[move.crab].squeeze)
  if as_cramped > 1 { "wins the tie" } else { "is the most cramped" }
}

fn come_ashore(stage: Scene, turn: Turn) -> Scene {
  id = turn.before.crabs.size
  newcomer = Crab { ..turn.after.crabs[id], squeeze: 0 }
  home = center(newcomer.home)
  Scene {
    ..stage,
    caption: "{crab_name(id)} comes ashore for the spare size {newcomer.size}.",
    crabs: stage.crabs + [newcomer],
    walkers: [Walker { id, path: [Point { ..home, y: -90.0 }, home] }],
    walk: 450ms + 70ms * row(newcomer.home),
  }
}
