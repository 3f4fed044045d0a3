// What a click, a tap or a key means, on a cell or for a hint. The rules come first. The rest turns
// the browser's events into presses, and acts on them.
import ../rules/grid { Cell }
import ./controls
import ./hints
import ./playback

type Target = cell(Cell) | hint

// A pen or a screen reader counts as a mouse.
type Input = key(Text) | mouse | finger

pub data Press {
  target: Target,
  input: Input,
  // The cell that was lit as it came down.
  lit: Cell?,
  is_in_show: Bool,
  began_in_show: Bool = false,
  is_held: Bool = false,
  // It's the second or a later part of a double or triple click or tap.
  is_later_click: Bool = false,
  is_quick_repeat: Bool = false,
}

// To look is to light the cell up, and to spend is to play there or to ask for a hint.
pub type Meaning = nothing | look | hurry | spend

// The first rule that fits decides.
pub fn meaning_of(press: Press) -> Meaning {
  // Hurrying a show never spends anything, and a finger plays only where it has looked.
  claim if result == :spend {
    not (press.is_in_show or press.began_in_show or press.is_quick_repeat or press.is_held)
  }

  claim if result == :spend and press.input == :finger and press.target is :cell(cell) {
    press.lit == cell
  }

  started_the_show = press.is_in_show and not press.began_in_show
  match (press.target, press.input) {
    // A key that's held down would skip the chain that it started, or play once it had skipped.
    _ if press.is_held => :nothing

    // A mouse's first click has already played or skipped, and the rest must do neither. Nor should
    // a double tap skip the chain that it started.
    (:cell(_), :mouse) if press.is_later_click => :nothing
    (:cell(_), :finger) if press.is_later_click and started_the_show => :nothing

    // A finger can't hover, so its first tap on a cell only shows what would happen.
    (:cell(cell), :finger) if press.lit != cell => :look

    // While the crabs are moving, the player can't see the beach as it will be.
    _ if press.is_in_show or press.began_in_show or press.is_quick_repeat => :hurry
    (:hint, _) if press.is_later_click => :nothing

    // With no cell lit up, the player can't see where the piece would go.
    (:cell(_), :key(_)) if press.lit is none => :look
    else => :spend
  }
}

// A key on the beach may be one of the browser's own, as Alt+Left is for Back.
pub fn is_for_browser(event: KeyEvent) -> Bool { event.alt or event.ctrl or event.meta }

const repeat_ms = 500.0
const double_tap_ms = 500.0

type Control = key(Text) | hint_button

// The press that skipped a show, or its latest repeat. Times are those of the events, which on a
// busy page can be well before they're handled.
data Hurry { control: Control, ended: F64 }

var hurry: Hurry? = none

fn is_quick_repeat(control: Control, began: F64) -> Bool {
  @hurry is some(latest) and latest.control == control and began - latest.ended <= repeat_ms
}

// Hears every key. Any other key ends the hurry, and holding the same one down is no pause.
pub fn hear_key(event: KeyEvent) {
  control = Control.key(event.key)
  is_held = event.repeat and @hurry?.control == control
  goes_on = is_held or is_quick_repeat(control, event.time_stamp)
  @hurry = if goes_on { Hurry { control, ended: event.time_stamp } } else { none }
}

fn act_on(press: Press, ended: F64) {
  match (meaning_of(press), press.target) {
    (:spend, :cell(cell)) => controls.set_down(cell)
    (:spend, :hint) => hints.ask()
    (:look, :cell(cell)) => controls.aim_at(cell)
    (:hurry, _) => skip_show(press, ended)
    else => {}
  }
}

// A click on a cell has no quick repeats, since a double click can be told from two separate ones.
fn skip_show(press: Press, ended: F64) {
  if press.is_in_show { playback.cut_short() }
  if press.input is :key(name) {
    @hurry = Hurry { control: :key(name), ended }
  } else if press.target == :hint {
    @hurry = Hurry { control: :hint_button, ended }
  }
}

fn key_press(target: Target, event: KeyEvent) -> Press {
  Press {
    target,
    input: :key(event.key),
    lit: controls.aim,
    is_in_show: playback.is_playing,
    is_held: event.repeat,
    is_quick_repeat: is_quick_repeat(:key(event.key), event.time_stamp),
  }
}

// The keys carry on from the cursor, which the mouse may have taken away from the focused cell.
pub fn key_on_cell(event: KeyEvent) {
  if is_for_browser(event) { return }
  event.prevent_default()
  act_on(key_press(:cell(controls.cursor), event), event.time_stamp)
}

pub fn key_for_hint(event: KeyEvent) { act_on(key_press(:hint, event), event.time_stamp) }

// A key's click doesn't say which key it was, and Space only clicks as it comes up. So the key is
// judged here, and goes on to click the button only if it should ask for a hint.
pub fn key_on_hint_button(event: KeyEvent) {
  if event.key is not ("Enter" | " ") or meaning_of(key_press(:hint, event)) == :spend { return }
  event.prevent_default()
  key_for_hint(event)
}

// How things stood when a button or a finger came down. By the time of its click, a show may have
// ended and another cell may be lit.
data Touchdown { time: F64, is_finger: Bool = false, lit: Cell? = none, is_in_show: Bool = false }

var unclicked: Touchdown? = none

// A finger that slides can click something that it didn't land on, so the whole page listens.
pub fn hear_touchdown(event: PointerEvent) {
  @unclicked = Touchdown {
    time: event.time_stamp,
    is_finger: event.touch,
    lit: controls.aim,
    is_in_show: playback.is_playing,
  }
}

// A key or a screen reader clicks with no touchdown.
fn take_touchdown(click: PointerEvent) -> Touchdown {
  if click.click_count > 0 and @unclicked.take() is some(down) { return down }
  Touchdown { time: click.time_stamp }
}

fn click_press(target: Target, down: Touchdown, click: PointerEvent) -> Press {
  Press {
    target,
    input: if down.is_finger { :finger } else { :mouse },
    lit: down.lit,
    is_in_show: playback.is_playing,
    began_in_show: down.is_in_show,
    is_later_click: click.click_count > 1,
    is_quick_repeat: target == :hint and is_quick_repeat(:hint_button, down.time),
  }
}

pub fn click_on_hint_button(click: PointerEvent) {
  act_on(click_press(:hint, take_touchdown(click), click), click.time_stamp)
}

var last_clicks = Map<Cell, Touchdown>()

pub fn click_on_cell(cell: Cell, click: PointerEvent) {
  var down = take_touchdown(click)

  // The rest of a double or triple tap goes by its first. Not every browser counts taps, as it does
  // clicks.
  if @last_clicks.get(cell) is some(last)
      and last.is_finger
      and down.is_finger
      and down.time - last.time < double_tap_ms {
    down.is_in_show = last.is_in_show
  }

  @last_clicks[cell] = down
  act_on(click_press(:cell(cell), down, click), click.time_stamp)
}
