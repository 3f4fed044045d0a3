// How things stood when a button or a finger came down. By the time of its click, a show may have
// ended and another cell may be lit. A finger that slides can click something that it didn't land
// on, so the whole page listens for it.
import ../rules/grid { Cell }
import ./controls
import ./playback

pub data Touchdown {
  time_stamp: F64 = 0.0,
  is_finger: Bool = false,
  lit: Cell? = none,
  began_in_show: Bool = false,
}

var unclicked: Touchdown? = none

pub fn note(event: PointerEvent) {
  @unclicked = Touchdown {
    time_stamp: event.time_stamp,
    is_finger: event.touch,
    lit: controls.aim,
    began_in_show: playback.is_playing,
  }
}

// A key or a screen reader clicks with no touchdown.
pub fn take_for(click: PointerEvent) -> Touchdown {
  if click.click_count > 0 and @unclicked.take() is some(down) { return down }
  Touchdown { time_stamp: click.time_stamp }
}
