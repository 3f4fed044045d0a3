// Which beaches have ever been removed. Their hints stay used, and would otherwise list them. Like
// a count of hints, each has a key of its own, so that damage to the logbook can't undo it.
import storage

const key_prefix = "removed."

pub var beaches = read_beaches()

live other_tabs = storage.watch(key_prefix, on.outside_change: read_again())

pub fn read_again() { @beaches = read_beaches() }

fn read_beaches() -> Set<u32> {
  Set.of(Storage.keys(:local).filter_map(key => beach_of(key)))
}

fn key_of(beach: u32) -> Text { "{key_prefix}{beach}" }

fn beach_of(key: Str) -> u32? { u32.of(try key.strip_prefix(key_prefix)?.to_int()) }

pub fn is_noted(beach: u32) -> Bool { Storage.get(:local, key_of(beach)) is not none }

// Returns false if it can't be saved.
pub fn note(beach: u32) -> Bool {
  claim before Storage.set(_, key, text) { key == key_of(beach) and text is not none }
  claim if result { Storage.set returned true }

  is_saved = Storage.set(:local, key_of(beach), "true")
  read_again()
  is_saved
}

// Takes back the note of a removal that couldn't be finished. That needs no room, so it can't fail
// where the note didn't.
pub fn withdraw(beach: u32) {
  _ = Storage.set(:local, key_of(beach), none)
  read_again()
}
