// Ways to read a log back.
import cutlog { Journal, Numbered, Problem }
import cutlog/card { Card, Offset }

pub fn numbered(first: Int, entries: [List<u8>]) -> List<Numbered> {
  List.filled_by(entries.size, i => Numbered { number: first + i, entry: entries[i] })
}

// Reads in both ways, which have to agree. A refusal mustn't visit anything.
pub fn read_from(journal: Journal, first: Int) -> List<Numbered> {
  var seen = List<Numbered>()
  journal.each_from(first, (number, entry) => {
    seen.push(Numbered { number, entry })
  }) catch Problem(problem) {
    expect seen == []
    expect journal.entries_from(first) fails Problem(other) and other == problem
    fail problem
  }

  expect journal.entries_from(first) == seen
  seen
}

// Returns none if the journal is stale, and then `each` mustn't have visited anything.
pub fn read_through(journal: Journal) -> List<List<u8>>? {
  var seen = List<List<u8>>()
  journal.each(entry => seen.push(copy entry)) catch Problem.stale {
    expect seen == []
    expect journal.entries() fails Problem.stale
    return none
  }

  expect journal.entries() == seen
  seen
}

pub fn open_and_read() -> List<List<u8>> { cutlog.open().entries() }

// Returns the entries that can be had, and where the damage is.
pub fn salvaged() -> (List<Numbered>, Offset?) {
  var found = List<Numbered>(), damage: Offset? = none
  writes = Card.write.calls.size
  cutlog.salvage((number, entry) => found.push(Numbered {
    number,
    entry,
  })) catch Problem.damaged(at) {
    damage = at
  }

  expect Card.write.calls.size == writes
  (found, damage)
}

// A visitor's own failure.
pub data Stop {}
