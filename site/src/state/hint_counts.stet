// How many hints each beach has had. A count has a key of its own, so that nothing which is done
// to the logbook can give a hint back, and asking for one can't harm a game.
import storage

pub const hints_per_beach = 3

type Count = Int where 0 <= it <= hints_per_beach

const key_prefix = "hints."

pub var counts = read_counts()

live other_tabs = storage.watch(key_prefix, on.outside_change: read_again())

pub fn used(beach: u32) -> Count { @counts.get(beach) else 0 }

pub fn left(beach: u32) -> Count { hints_per_beach - used(beach) }

pub fn read_again() { @counts = read_counts() }

fn read_counts() -> Map<u32, Count> {
  var found = Map<u32, Count>()
  for key in Storage.keys(:local) {
    beach = beach_of(key) else continue
    found[beach] = count_in(Storage.get(:local, key))
  }

  found
}

fn key_of(beach: u32) -> Text { "{key_prefix}{beach}" }

fn beach_of(key: Str) -> u32? { u32.of(try key.strip_prefix(key_prefix)?.to_int()) }

// A count that can't be read may have been a 3.
fn count_in(saved: Str?) -> Count {
  text = saved else return 0
  Count.of(text.to_int() else return hints_per_beach) else hints_per_beach
}

// Returns false, and counts nothing, if there's no hint left or the count can't be saved.
pub fn spend(beach: u32) -> Bool {
  // A count only ever goes up, by one at a time, from what was last saved and to no more than 3.
  claim before Storage.set_if_unchanged(_, key, replaced, next) {
    key == key_of(beach) and count_in(next) == count_in(replaced) + 1 and count_in(next) <= 3
  }

  claim never uses Storage.set except [Storage.set_if_unchanged]
  claim if result { Storage.set_if_unchanged returned true }

  saved = Storage.get(:local, key_of(beach))
  next = count_in(saved) + 1
  is_spent =
    next <= hints_per_beach and Storage.set_if_unchanged(:local, key_of(beach), saved, "{next}")
  read_again()
  is_spent
}
