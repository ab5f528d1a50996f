// The entries and the logs that tests start from.
import cutlog { Journal }
import cutlog/card { Offset }

pub const five: List<List<u8>> =
  ["one", "two", "three", "four", "five"].map(text => copy text.bytes)

pub const six: List<List<u8>> = five + [copy "six".bytes]

pub const fuel: List<List<u8>> = [
  copy "fuel 40%".bytes,
  copy "fuel 35%".bytes,
  copy "fuel 30%".bytes,
]

pub fn check_entry(number: Int) -> List<u8> { "check {number}".into_bytes() }

pub fn the_five(replay_limit: Offset = 512) -> Journal {
  var journal = cutlog.format(replay_limit)
  for entry in five { journal.append(entry) }
  journal
}

// Returns how many bytes the entry took.
pub fn append_and_measure(edit journal: Journal, entry: [u8]) -> Int {
  free = journal.free_bytes()
  journal.append(entry)
  free - journal.free_bytes()
}
