// Tells a press that's meant to hurry the crabs from one that's meant to spend a turn or a hint.
import ./playback
import ./touchdown

const repeat_ms = 500.0

type Control = key(Text) | hint_button

// The times are those of its events, which on a busy page can be well before they're handled.
data Press { control: Control, began: F64, ended: F64 }

// The press that skipped a show, or its latest repeat.
var latest: Press? = none

// These two skip any show, and return true if the press should do nothing more.
pub fn takes_key(event: KeyEvent) -> Bool { takes(press_of(event)) }

pub fn takes_hint_click(event: PointerEvent) -> Bool {
  down = touchdown.take_for(event)
  press = Press { control: :hint_button, began: down.time_stamp, ended: event.time_stamp }
  takes(press, began_in_show: down.began_in_show)
}

fn takes(press: Press, began_in_show: Bool = false) -> Bool {
  is_hurrying = playback.is_playing or began_in_show or is_repeat(press)
  if playback.is_playing { playback.cut_short() }
  if is_hurrying { @latest = press }
  is_hurrying
}

// Hears every key. Any other key ends the hurry, and holding the same one down is no pause.
pub fn hear(event: KeyEvent) {
  press = press_of(event)
  is_held = event.repeat and @latest?.control == press.control
  @latest = if is_held or is_repeat(press) { press } else { none }
}

fn is_repeat(press: Press) -> Bool {
  earlier = @latest else return false
  press.control == earlier.control and press.began - earlier.ended <= repeat_ms
}

fn press_of(event: KeyEvent) -> Press {
  Press { control: :key(event.key), began: event.time_stamp, ended: event.time_stamp }
}
