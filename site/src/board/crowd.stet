// The crabs, at home or on the move.
import ../rules/chain { Crab }
import ../state/playback
import ./crab_art { CrabArt }
import ./geometry { along, center }
import ./script { Scene }

pub view Crowd(scene: Scene, is_asleep: Bool) {
  live eased = playback.progress * playback.progress * (3.0 - 2.0 * playback.progress)

  for id, crab in scene.crabs key id {
    if not scene.walkers.any(walker => walker.id == id) {
      <CrabArt crab={crab} at={center(crab.home)} is_asleep={is_asleep}/>
    }
  }
  for link in scene.links {
    <g class="move-number" transform={center(link.cell).translate()}>
      <circle class="burst" r="62"/>
      <circle class="disc" cx="-29" cy="-28" r="14"/>
      <text x="-29" y="-22">"{link.number}"</text>
    </g>
  }
  if scene.line.first() is some(front) and scene.line.last() is some(back) {
    <rect
      class="plank"
      x={front.x - 46.0}
      y={front.y - 16.0}
      width={back.x - front.x + 88.0}
      height="68"
      rx="20"
    />
  }
  for walker in scene.walkers {
    <CrabArt crab={scene.crabs[walker.id]} at={along(walker.path, @eased)} is_out={true}/>
  }
}
