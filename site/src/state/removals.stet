// Which beaches have ever been removed. Their hints stay used, and would otherwise list them. Like
// a count of hints, each has a key of its own, so that damage to the logbook can't undo it.
import storage

const key_prefix = "removed."

pub var beaches = read_beaches()

live other_tabs = storage.watch(key_prefix, on.outside_change: read_again())

pub fn read_again() { @beaches = read_beaches() }

fn read_beaches() -> Set<u32> {
  Set.of(Storage.keys(:local).filter_map(key => beach_of(key)))
}

fn beach_of(key: Str) -> u32? { u32.of(try key.strip_prefix(key_prefix)?.to_int()) }

// Returns false if it can't be saved.
pub fn note(beach: u32) -> Bool {
  claim before Storage.set(_, key, text) { key == "{key_prefix}{beach}" and text is not none }
  claim if result { Storage.set returned true }

  is_saved = Storage.set(:local, "{key_prefix}{beach}", "true")
  read_again()
  is_saved
}
