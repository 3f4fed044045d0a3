// How many hints each beach has had. A count is kept apart from the logbook, so that nothing which
// is done to that can give a hint back.
import ./beach_keys { key_of }

pub const hints_per_beach = 3

type Count = Int where 0 <= it <= hints_per_beach

const prefix = "hints."

live stored = beach_keys.watch(prefix)

pub live counts = Map.of(@stored.texts.keys(), beach => (beach, count_in(@stored.texts.get(beach))))

pub fn used(beach: u32) -> Count { @counts.get(beach) else 0 }

pub fn left(beach: u32) -> Count { hints_per_beach - used(beach) }

pub fn read_again() { @stored.read_again() }

// A count that can't be read may have been a 3.
fn count_in(saved: Str?) -> Count {
  text = saved else return 0
  Count.of(text.to_int() else return hints_per_beach) else hints_per_beach
}

// Returns false, and counts nothing, if there's no hint left or the count can't be saved.
pub fn spend(beach: u32) -> Bool {
  // A count only ever goes up, by one at a time, from what was last saved and to no more than 3.
  claim before Storage.set_if_unchanged(_, key, replaced, next) {
    key == key_of(prefix, beach)
      and count_in(next) == count_in(replaced) + 1
      and count_in(next) <= 3
  }

  claim never uses Storage.set except [Storage.set_if_unchanged]
  claim if result { Storage.set_if_unchanged returned true }

  saved = Storage.get(:local, key_of(prefix, beach))
  next = count_in(saved) + 1
  is_spent = next <= hints_per_beach
    and Storage.set_if_unchanged(:local, key_of(prefix, beach), saved, "{next}")
  read_again()
  is_spent
}
