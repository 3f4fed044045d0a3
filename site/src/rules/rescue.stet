// Reads a saved logbook one entry at a time, so that damage to one level costs nothing on another.
import json { Json, RawJson }
import ./logbook { Logbook, Visit }

// What couldn't be read. It's everything if the text isn't a list of entries at all.
pub type Loss = nothing | entries(Size) | everything

pub data Rescued { logbook: Logbook = Logbook {}, loss: Loss = :nothing }

data Entries { visits: List<RawJson> }
Entries is Json

// The logbook in a save that has nothing wrong with it.
pub fn read_intact(text: Str) -> Logbook? {
  logbook = try json.try_decode<Logbook>(text)

  // An object with no list in it would pass for an empty logbook.
  if logbook.visits.is_empty() and salvage(text).loss != :nothing { return none }
  logbook
}

pub fn salvage(text: Str) -> Rescued {
  listed = json.try_decode<Entries>(text) else return Rescued { loss: :everything }
  read_entries(listed.visits.map(entry => Text(entry.text())))
}

fn read_entry(entry: Str) -> Visit? { json.try_decode<Visit>(entry) }

fn read_entries(entries: [Text]) -> Rescued {
  // No readable entry is lost, and each of the others is counted.
  claim every entry in entries {
    if read_entry(entry) is some(visit) { result.logbook.visits.has(visit) }
  }

  spec unreadable = entries.count(entry => read_entry(entry) is none)
  claim if unreadable == 0 {
    result.loss == :nothing
  } else {
    result.loss is :entries(count) and count == unreadable
  }

  visits = entries.filter_map(entry => read_entry(entry))
  lost = entries.size - visits.size
  Rescued { logbook: Logbook { visits }, loss: if lost == 0 { :nothing } else { :entries(lost) } }
}

// Wherever an unreadable entry is, the logbook is just what it would have been without it.
pub proof fn damage_costs_nothing_else(entries: [Text], at: Size) {
  require at < entries.size and read_entry(entries[at]) is none
  claim read_entries(entries).logbook.visits
    == read_entries(entries[..at]).logbook.visits + read_entries(entries[at + 1..]).logbook.visits
}
