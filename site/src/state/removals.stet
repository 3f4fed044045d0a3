// Which beaches have ever been removed. Their hints stay used, and would otherwise list them.
import ./beach_keys { key_of }

const prefix = "removed."

live stored = beach_keys.watch(prefix)

pub live beaches = Set.of(@stored.texts.keys())

pub fn read_again() { @stored.read_again() }

pub fn is_noted(beach: u32) -> Bool { Storage.get(:local, key_of(prefix, beach)) is not none }

// Returns false if it can't be saved.
pub fn note(beach: u32) -> Bool {
  claim before Storage.set(_, key, text) { key == key_of(prefix, beach) and text is not none }
  claim if result { Storage.set returned true }

  is_saved = Storage.set(:local, key_of(prefix, beach), "true")
  read_again()
  is_saved
}

// Takes back the note of a removal that couldn't be finished. That needs no room, so it can't fail
// where the note didn't.
pub fn withdraw(beach: u32) {
  _ = Storage.set(:local, key_of(prefix, beach), none)
  read_again()
}
