// Keeps a fact about each beach under a key of its own, such as `hints.1`. Nothing that's done to
// the logbook can then change it, and saving it can't harm a game.
import storage

pub fn key_of(prefix: Str, beach: u32) -> Text { "{prefix}{beach}" }

fn beach_of(prefix: Str, key: Str) -> u32? { u32.of(try key.strip_prefix(prefix)?.to_int()) }

// The text that's saved for each beach that has a key. It follows other tabs' changes.
pub helper watch(prefix: Str) {
  pub var texts = read_texts(prefix)

  live other_tabs = storage.watch(prefix, on.outside_change: read_again())

  // This is for a change that this tab made, or that it may have missed while it was frozen.
  pub fn read_again() { @texts = read_texts(prefix) }
}

fn read_texts(prefix: Str) -> Map<u32, Text> {
  var found = Map<u32, Text>()
  for key in Storage.keys(:local) {
    beach = beach_of(prefix, key) else continue
    found[beach] = Storage.get(:local, key) else continue
  }

  found
}
