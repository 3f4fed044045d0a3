// Keeps the logbook in the browser, and carries on from what can be read of a damaged one.
import json
import storage
import widgets/toasts
import ../rules/game { Game, Play }
import ../rules/level { Level }
import ../rules/logbook { Logbook }
import ../rules/rescue { Rescued }
import ../words { loss_notice }

const logbook_key = "logbook"
const unread_key = "logbook.unread"

// The slot deals only with sound saves. Faced with a damaged one, it goes on from the last value
// that it had, which may lack games that can still be read.
live slot = storage.slot(logbook_key, Logbook {}, from_text: rescue.read_intact)

// A damaged save, and what could be read of it, with any turns since then that couldn't be saved.
data Damage { text: Text, rescued: Rescued, has_unsaved_turns: Bool = false }

var damage: Damage? = none

// The logbook in force, and whether it's saved. Both are the slot's, unless there's damage.
pub live records = if @damage is some(found) { found.rescued.logbook } else { @slot.value }

live is_saved = if @damage is some(found) {
  not found.has_unsaved_turns
} else {
  not @slot.has_failed
}

// Takes in the newest save, whether or not this tab had heard of it. That would wipe any unsaved
// turns, so then it takes in nothing. The slot holds back in the same way by itself.
pub fn catch_up() {
  if @damage is not none and not @is_saved { return }
  @slot.read_again()
  damaged = if @slot.is_unreadable { Storage.get(:local, logbook_key) } else { none }
  if damaged == @damage?.text { return }
  @damage = damaged.map(text => Damage { text, rescued: rescue.salvage(text) })
}

task catch_up_on_opening { catch_up() }

// The slot's own `on.outside_change` doesn't run for a save that it can't read.
live other_tabs = storage.watch(logbook_key, on.outside_change: catch_up())

// Does `Logbook.record_over` to the newest save. The turn stands even if it can't be saved.
pub fn record_over(seen: [Play], played: Level, next: Game) -> Bool {
  catch_up()
  change(:keep, it => it.record_over(seen, played, next))
}

// Takes a beach's entry out of the newest save, if it has one. Returns false, and changes nothing,
// if that can't be saved.
pub fn drop_entry(beach: u32) -> Bool {
  catch_up()
  if @records.has(:beach(beach)) {
    return change(:take_back, it => {
      it.remove(beach)
      true
    })
  }

  if @is_saved { return true }

  // This tab couldn't catch up, so another may have saved an entry that it mustn't save over.
  newest = Storage.get(:local, logbook_key) else return true
  not rescue.salvage(newest).logbook.has(:beach(beach))
}

// What becomes of a change that can't be saved.
type IfUnsaved = keep | take_back

// Changes the logbook in force, saves it if it can, and returns whether the change stands. `make`
// may decline, by returning false.
fn change(if_unsaved: IfUnsaved, make: pure fn(edit Logbook) -> Bool) -> Bool {
  if @damage is none { return change_slot(if_unsaved, make) }
  earlier = if if_unsaved == :take_back { copy @damage } else { none }

  // This edits the var in place on purpose. When no code did, Stet made every copy of a logbook a
  // deep one, and a turn took twice as long with 9,000 beaches saved.
  if edit @damage is some(found) {
    if not make(edit found.rescued.logbook) { return false }
    found.has_unsaved_turns = not save_over(found.text, found.rescued.logbook)
  }

  stands = if_unsaved == :keep or @is_saved
  if not stands { @damage = earlier }

  // A tab doesn't hear of its own saves. If that one worked, this finds it sound, and the slot
  // takes over again.
  catch_up()
  stands
}

fn change_slot(if_unsaved: IfUnsaved, make: pure fn(edit Logbook) -> Bool) -> Bool {
  if if_unsaved == :keep { return @slot.change(make) }
  earlier = copy @slot.value
  is_made = @slot.change(make)
  if @is_saved { return is_made }

  // The slot keeps a change that it couldn't save, and would slip it into the next save.
  @slot.change(it => it = copy earlier)
  false
}

fn save_over(damaged: Str, mended: Logbook) -> Bool {
  // A damaged save is never replaced until its text has been kept.
  claim before Storage.set_if_unchanged(_, _, replaced, _) {
    replaced == damaged and set_aside(damaged) returned true
  }

  // Another tab may have saved since, and then its own copies must stay as they are too.
  if Storage.get(:local, logbook_key) != damaged { return false }
  set_aside(damaged) and Storage.set_if_unchanged(:local, logbook_key, damaged, json.encode(mended))
}

// A text that was set aside earlier may be the only copy of its games, so it gets a numbered key.
fn set_aside(text: Str) -> Bool {
  if Storage.get(:local, unread_key) is some(earlier) and earlier != text {
    var number = 2
    while Storage.get(:local, "{unread_key}.{number}") is some(kept) and kept != earlier {
      number += 1
    }

    if not Storage.set(:local, "{unread_key}.{number}", earlier) { return false }
  }

  Storage.set(:local, unread_key, text)
}

task report_damage {
  restart on @damage?.rescued.loss

  notice = loss_notice(@damage?.rescued.loss else :nothing) else return

  // A screen reader only announces a change to the toasts' list, so that has to be painted first.
  for _ in 0..2 { _ = await Window.next_frame() }
  await warn(notice)
}

// The slot gives this warning itself for a sound save.
task report_unsaved_turns {
  run while @damage is not none and not @is_saved

  await warn("Your changes couldn't be saved on this device.")
}

// Unlike a plain toast, this one goes when the task that shows it stops.
fn warn(text: Str) {
  _ = await toasts.show_with_button(text, "OK", kind: :warning, duration: 0s)
}
