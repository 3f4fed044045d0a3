// Keeps the logbook in the browser, and carries on from what can be read of a damaged one.
import json
import storage
import widgets/toasts
import ../rules/game { Game, Play }
import ../rules/level { Level }
import ../rules/logbook { Logbook }
import ../rules/rescue { Rescued }
import ../words { loss_notice }
import ./removals

const logbook_key = "logbook"
const unread_key = "logbook.unread"

// The slot deals only with intact saves. Faced with a damaged one, it goes on from the last value
// that it had, which may lack games that can still be read.
live saved = storage.slot(logbook_key, Logbook {}, from_text: rescue.read_intact)

var damaged_text: Text? = none

// What could be read of that text, with any turns since then that couldn't be saved.
var rescued = Rescued {}
var has_unsaved_turns = false

pub live records = if @damaged_text is none { @saved.value } else { @rescued.logbook }

// Does `Logbook.record_over` to the newest save.
pub fn record_over(seen: [Play], played: Level, next: Game) -> Bool {
  look_for_damage()
  text = copy @damaged_text else return @saved.change(it => it.record_over(seen, played, next))
  if not @rescued.logbook.record_over(seen, played, next) { return false }
  @has_unsaved_turns = not save_over(text, @rescued.logbook)
  look_for_damage()
  true
}

// Removes a beach from the newest save. Returns false, and leaves it listed, if that can't be
// saved.
pub fn remove(beach: u32) -> Bool {
  claim if result { removals.note(beach) returned true }

  look_for_damage()
  was_noted = removals.is_noted(beach)
  if not removals.note(beach) { return false }
  is_gone = if @records.has(:beach(beach)) {
    drop_entry(beach)
  } else {
    not has_unseen_entry(beach)
  }

  // A note that stayed would hide the beach in any tab that knows only of its hints.
  if not is_gone and not was_noted { removals.withdraw(beach) }
  is_gone
}

// A tab with unsaved turns hasn't taken in the games that others have saved since.
fn has_unseen_entry(beach: u32) -> Bool {
  if not @has_unsaved_turns and not @saved.has_failed { return false }
  newest = Storage.get(:local, logbook_key) else return false
  rescue.salvage(newest).logbook.has(:beach(beach))
}

pub fn drop_entry(beach: u32) -> Bool {
  if copy @damaged_text is some(text) {
    var mended = copy @rescued.logbook
    mended.remove(beach)
    is_saved = save_over(text, mended)
    if is_saved { @has_unsaved_turns = false }
    look_for_damage()
    return is_saved
  }

  earlier = copy @saved.value
  @saved.change(it => it.remove(beach))
  if not @saved.has_failed { return true }

  // The slot keeps a change that it couldn't save, and would slip it into the next save.
  @saved.change(it => it = copy earlier)
  false
}

fn save_over(damaged: Str, mended: Logbook) -> Bool {
  // A damaged save is never replaced until its text has been kept.
  claim before Storage.set_if_unchanged(_, _, replaced, _) {
    replaced == damaged and set_aside(damaged) returned true
  }

  // Another tab may have saved since, and then its own copies must stay as they are too.
  if Storage.get(:local, logbook_key) != damaged { return false }
  set_aside(damaged) and Storage.set_if_unchanged(:local, logbook_key, damaged, json.encode(mended))
}

// A text that was set aside earlier may be the only copy of its games, so it gets a numbered key.
fn set_aside(text: Str) -> Bool {
  if Storage.get(:local, unread_key) is some(earlier) and earlier != text {
    var number = 2
    while Storage.get(:local, "{unread_key}.{number}") is some(kept) and kept != earlier {
      number += 1
    }

    if not Storage.set(:local, "{unread_key}.{number}", earlier) { return false }
  }

  Storage.set(:local, unread_key, text)
}

// Takes in the newest save, whether or not this tab had heard of it. Like the slot, it takes in
// nothing while there are unsaved turns, which that would wipe.
pub fn look_for_damage() {
  if @has_unsaved_turns { return }
  @saved.read_again()
  newest = if @saved.is_unreadable { Storage.get(:local, logbook_key) } else { none }
  if newest == @damaged_text { return }
  @rescued = if newest is some(text) { rescue.salvage(text) } else { Rescued {} }
  @damaged_text = newest
}

task look_on_opening { look_for_damage() }

// The slot's own `on.outside_change` doesn't run for a save that it can't read.
live other_tabs = storage.watch(logbook_key, on.outside_change: look_for_damage())

task report_damage {
  restart on @rescued.loss

  notice = loss_notice(@rescued.loss) else return

  // A screen reader only announces a change to the toasts' list, so that has to be painted first.
  for _ in 0..2 { _ = await Window.next_frame() }
  await warn(notice)
}

task report_unsaved_turns {
  run while @has_unsaved_turns

  await warn("Your changes couldn't be saved on this device.")
}

// Unlike a plain toast, this one goes when the task that shows it stops.
fn warn(text: Str) {
  _ = await toasts.show_with_button(text, "OK", kind: :warning, duration: 0s)
}
