// The entries and the logs that tests start from.
import cutlog { Journal, Problem }
import cutlog/card { Card, Offset, SimulatedCard }

pub const five: List<List<u8>> =
  ["one", "two", "three", "four", "five"].map(text => copy text.bytes)

pub const six: List<List<u8>> = five + [copy "six".bytes]

pub const fuel: List<List<u8>> = [
  copy "fuel 40%".bytes,
  copy "fuel 35%".bytes,
  copy "fuel 30%".bytes,
]

pub fn check_entry(number: Int) -> List<u8> { "check {number}".into_bytes() }

pub fn append_all(edit journal: Journal, entries: [List<u8>]) {
  for entry in entries { journal.append(entry) }
}

// Formats the test's card, and appends the entries.
pub fn new_log(limit: Offset, entries: [List<u8>]) -> Journal {
  var journal = cutlog.format(limit)
  append_all(edit journal, entries)
  journal
}

pub fn the_five(limit: Offset = 512) -> Journal { new_log(limit, five) }

// A new card that holds a log of these entries.
pub fn card_with_log(size: Offset, limit: Offset, entries: [List<u8>] = []) -> SimulatedCard {
  var card = SimulatedCard.new(size)
  with Card = edit card { _ = new_log(limit, entries) }
  card
}

pub fn card_of_all(byte: u8, size: Offset = 4096) -> SimulatedCard {
  SimulatedCard.holding(List.filled(size, byte))
}

// Returns how many bytes the entry took.
pub fn append_and_measure(edit journal: Journal, entry: [u8]) -> Int {
  free = journal.free_bytes()
  journal.append(entry)
  free - journal.free_bytes()
}

// The entries that filled a card, and how many bytes each took.
pub data Filling { entries: List<List<u8>> = [], sizes: List<Int> = [] }

// Appends until not even an empty entry fits.
pub fn fill_card(edit journal: Journal) -> Filling {
  var filling = Filling {}
  for entry in ["generator ok", ""] {
    loop {
      filling.sizes.push(append_and_measure(edit journal, entry) catch Problem.full { break })
      filling.entries.push(copy entry.bytes)
    }
  }

  filling
}
