// A picture of a crab, which bulges and frets as its shell gets tight.
import ../rules/chain { Crab, Squeeze, tightest_squeeze }
import ./geometry { Point }
import ./tile_art { hue }

pub view CrabArt(crab: Crab, at: Point, is_out: Bool = false, is_asleep: Bool = false) {
  <g class="crab" class.out={is_out} transform={at.translate()}>
    // With no shell to show its size, a crab shows it on its soft tail.
    if is_out {
      <path
        class="tail"
        d="M-8 14C-2-8 28-6 27 12Q33 12 33 5C39 26 4 35-8 24Z"
        fill="hsl({hue(crab.size)} 72% 85%)"
      />
      <text x="14" y="17">"{crab.size}"</text>
    }
    <g transform="translate(-15 18) scale({0.84 + F64(crab.squeeze) * 0.05})">
      <Body squeeze={crab.squeeze} phase={crab.home * 370} is_asleep={is_asleep}/>
    </g>
    <SqueezeMeter squeeze={crab.squeeze}/>
  </g>
}

// `phase` keeps the neighbors from all blinking at once.
view Body(squeeze: Squeeze, phase: Int, is_asleep: Bool) {
  live is_bursting = squeeze == tightest_squeeze and not is_asleep

  <g class="body" class.bursting={@is_bursting} fill="hsl({30 - squeeze * 4} 92% {68 - squeeze}%)">
    <path class="legs" d="M-10 4l-8 3-2 6M-6 7l-5 3-1 5M10 4l8 3 2 6M6 7l5 3 1 5"/>
    <path class="stalks" d="M-6-6l-2-10M3-6l1-10"/>
    <ellipse rx="14" ry="10"/>
    <path d="M-12 2C-22 6-27-3-22-10L-19-4L-15-9Q-10-4-12 2Z"/>
    <path d="M12 4C19 10 27 4 24-3L19 1L18-5Q12-3 12 4Z"/>
    if is_asleep { <ClosedEyes/> } else { <OpenEyes phase={phase}/> }
    <path d={mouth(if is_asleep { 0 } else { squeeze })} fill="none"/>
    if @is_bursting { <path class="sweat" d="M-18-27q6 8 0 9q-6-1 0-9z"/> }
  </g>
}

view OpenEyes(phase: Int) {
  <g class="eyes" style.animation-delay="{-phase}ms">
    for x in [-8, 4] {
      <circle cx={x} cy="-17" r="4.6" fill="white"/>
      <circle cx={x} cy="-16.5" r="2.2" fill="#2b1a14" stroke="none"/>
    }
  </g>
}

view ClosedEyes() {
  for x in [-8, 4] {
    <circle cx={x} cy="-17" r="4.6" fill="#ffc9a3"/>
    <path d="M{x - 3}-17q3 3 6 0" fill="none"/>
  }
  <path class="snore" d="M-21-31h6l-6 6h6M-16-43h8l-8 8h8"/>
}

table mouth(squeeze: Squeeze) -> Str {
  0..=2 => "M-6 0Q-1 6 4 0"
  3..=4 => "M-5 2H3"
  else  => "M-5 4Q-1-1 3 4"
}

view SqueezeMeter(squeeze: Squeeze) {
  <rect class="meter" x="-25" y="34" width="50" height="11" rx="5.5"/>
  for pip in 0..tightest_squeeze {
    <circle class="pip" class.filled={pip < squeeze} cx={F64(pip) * 7.6 - 19.0} cy="39.5" r="3"/>
  }
}
