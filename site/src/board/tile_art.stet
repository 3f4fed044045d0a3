// Pictures of the tiles, each centered on the origin and about 80 units across.
import ../rules/beach { ShellSize, Tile }

// Each species covers three sizes. The shapes point up, and are tilted when they're drawn.
pub table Species | title: Str  | outline: Str       | ridges: Str {
  periwinkle      | "Winkle"    | periwinkle_outline | "M-14-20Q0-15 14-20M-6-30Q0-27 6-30"
  top_shell       | "Top shell" | top_shell_outline  | "M-15-18Q0-13 15-18M-8-29Q0-25 8-29M-25 15Q0 25 25 15"
  whelk           | "Whelk"     | whelk_outline      | "M-16-17Q0-12 16-19M-10-28Q0-25 10-30M-5-37Q0-35 5-38"
  conch           | "Conch"     | conch_outline      | "M-15-19Q0-13 15-19M-7-30Q0-27 7-30M-21-5Q-20 10-10 21M21-5Q20 10 10 21"
}

const periwinkle_outline = "M-24 6C-27-8-21-17-14-20Q-14-29-6-30C-4-37 4-37 6-30Q14-29 14-20"
  + "C21-17 27-8 24 6C19 32-19 32-24 6Z"

const top_shell_outline = "M-28 12Q-19-20 0-40Q19-20 28 12Q23 27 0 27Q-23 27-28 12Z"

const whelk_outline = "M-23 4Q-25-11-16-17Q-17-26-10-28Q-10-36-5-37L0-47L5-38Q11-37 10-30"
  + "Q17-28 16-19Q25-11 23 4C19 33-19 33-23 4Z"

const conch_outline = "M-24 4L-33-7L-23-10L-28-24L-15-20L-17-34L-7-30L0-45L7-30L17-34L15-20"
  + "L28-24L23-10L33-7L24 4C17 34-17 34-24 4Z"

pub fn species(size: ShellSize) -> Species { Species.all[(size - 1) / 3] }

// The sizes run through the rainbow, so that a good street looks like one.
pub fn hue(size: ShellSize) -> Int { 22 + size * 27 }

pub view TileIcon(tile: Tile) {
  <svg viewBox="-48 -52 100 92" aria-hidden="true"><TileArt tile={tile}/></svg>
}

pub view TileArt(tile: Tile) {
  match tile {
    :sand => {}
    :rock => <Rock/>
    :lane => <Lane path="M-28 16Q-6 18 0 0T28-16"/>
    :pool => <Pool/>
    :weed => <Weed/>
    :shell(size) => <ShellArt size={size}/>
  }
}

view ShellArt(size: ShellSize) {
  <g class="seashell" transform="translate(8 -8) scale({0.88 + F64(size) * 0.02})">
    <ellipse class="shadow" cx="-3" cy="25" rx="30" ry="8"/>
    <g transform="rotate(38)" stroke="hsl({hue(size)} 42% 34%)">
      <path d={species(size).outline} fill="hsl({hue(size)} 72% 77%)" stroke-width="2.2"/>
      <path d={species(size).ridges} fill="none" stroke-width="1.5" opacity="0.6"/>
      <path class="gleam" d="M-18 3Q-18-6-13-11"/>
    </g>
    <text x="1" y="8" fill="hsl({hue(size)} 60% 16%)">"{size}"</text>
  </g>
}

view Rock() {
  <g class="rock">
    <ellipse class="shadow" cy="24" rx="38" ry="9"/>
    <path d="M-34 22L-30-6L-12-27L14-24L31-3L35 22Q0 31-34 22Z" fill="#8d949c" stroke="#5c646e"/>
    <path d="M-28-6L-11-25L13-22L19-8L-6 2Z" fill="#b1b7bd"/>
    <path d="M19-8L30-2L33 21L12 25Z" fill="#767e88"/>
    <path d="M-22 17l4-7 4 7zM-11 21l3-6 3 6z" fill="#f3ead8"/>
  </g>
}

view Pool() {
  <g class="pool">
    <path
      d="M-39 0C-41-24-16-33 4-30S42-20 39 4S14 33-6 30S-37 20-39 0Z"
      fill="#54c3d1"
      stroke="#c9ae7c"
      stroke-width="5"
    />
    <ellipse cx="2" cy="2" rx="25" ry="18" fill="#2fa6bd"/>
    <ellipse class="ripple" cx="-8" cy="-6" rx="16" ry="10"/>
    <path d="M14 1l3 6 7 1-5 5 1 7-6-4-6 3 1-7-5-5 7-1z" fill="#ffa45c"/>
    <ellipse cx="-31" cy="20" rx="9" ry="7" fill="#8d949c"/>
    <ellipse cx="29" cy="-23" rx="7" ry="5" fill="#a5abb2"/>
  </g>
}

view Weed() {
  <g class="weed">
    <ellipse cy="24" rx="33" ry="10" fill="#b5c27a"/>
    for i, lean in [-48, 46, -24, 23, 0] key i {
      <g transform="translate({lean / 4} 26) rotate({lean}) scale({1.0 - F64(lean.abs()) / 150.0})">
        <path
          class="frond"
          d="M0 0C-14-14 2-24-8-38C-12-48-4-58 2-64C2-52 14-48 9-34C6-24 14-12 0 0Z"
          fill="hsl({146 - i * 9} 48% {32 + i * 3}%)"
          style.animation-delay="{-i * 600}ms"
        />
      </g>
    }
  </g>
}

pub view Lane(path: Str) {
  <g class="lane">
    <path class="verge" d={path}/>
    <path class="paving" d={path}/>
    <path class="tracks" d={path}/>
  </g>
}
