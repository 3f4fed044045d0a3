// Removing a beach. Its hints stay used, and would go on listing it, so a removal has two parts: a
// note that the beach has been removed, and then dropping its entry from the logbook.
import widgets/dialog
import widgets/toasts
import ../words { level_title }
import ./beach_keys { key_of }
import ./controls
import ./saves
import ./session

const prefix = "removed."

live notes = beach_keys.watch(prefix)

// Those that have ever been removed. A note hides no beach that has an entry, so it can stay.
pub live beaches = Set.of(@notes.texts.keys())

pub fn read_again() { @notes.read_again() }

// Asks, catches up with other tabs, and saves both parts. Asking again takes down the notice of an
// earlier failure.
pub action remove(beach: u32) {
  restart if running

  is_sure = await dialog.confirm(
    "Remove {level_title(:beach(beach))}?",
    detail: "Its game and records will be lost.",
    accept: "Remove",
    is_destructive: true,
  )

  // The yes was for the game as this tab knew it.
  if not is_sure or not session.catch_up(:beach(beach)) { return }
  if not save_both_parts(beach) {
    notice = "That beach couldn't be removed on this device."
    _ = await toasts.show_with_button(notice, "OK", kind: :warning)
  } else if session.open_level == :beach(beach) {
    controls.start_with_first_piece()
  }
}

// Returns false, and leaves the beach listed, if either part can't be saved. The note comes first,
// since it can be taken back, and a dropped entry can't.
fn save_both_parts(beach: u32) -> Bool {
  claim if result { note(beach) returned true }

  was_noted = Storage.get(:local, key_of(prefix, beach)) is not none
  if not note(beach) { return false }
  is_gone = saves.drop_entry(beach)

  // A new note that stayed would hide the beach in any tab that knows only of its hints.
  if not is_gone and not was_noted { withdraw_note(beach) }
  is_gone
}

// Returns false if it can't be saved.
pub fn note(beach: u32) -> Bool {
  claim before Storage.set(_, key, text) { key == key_of(prefix, beach) and text is not none }
  claim if result { Storage.set returned true }

  is_saved = Storage.set(:local, key_of(prefix, beach), "true")
  read_again()
  is_saved
}

// This needs no room, so it can't fail where the note didn't.
fn withdraw_note(beach: u32) {
  _ = Storage.set(:local, key_of(prefix, beach), none)
  read_again()
}
