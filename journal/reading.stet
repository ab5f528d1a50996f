// Reads the kept entries, by decoding their records from the oldest.
part of cutlog

pub data Numbered { number: Int, entry: List<u8> }

// Calls visit with each kept entry, oldest first, and stops at the first call that fails.
pub fn Journal.each<E>(self, visit: fn([u8]) fails E) fails E | Problem | Fault uses Card {
  claim never uses Card.write except [visit]

  @each_from(@released_count + 1, (_, entry) => visit(entry))
}

// The same for the entries from the number `first` on, each with its number.
pub fn Journal.each_from<E>(self, first: Int, visit: fn(Int, [u8]) fails E)
    fails E | Problem | Fault uses Card {
  claim never uses Card.write except [visit]

  @check_readable(first)
  if first > @entry_count { return }
  @visit_from(first, visit)
}

fn Journal.visit_from<E>(self, first: Int, visit: fn(Int, [u8]) fails E) fails E | Problem | Fault {
  var reader = @reader()
  while @read_next(edit reader) {
    decreases reader.bytes_left()

    number = @released_count + reader.entry_count
    if number >= first { visit(number, reader.entry) }
  }
}

// Returns all the kept entries, oldest first.
pub fn Journal.entries(self) -> List<List<u8>> fails Problem | Fault uses Card {
  claim never uses Card.write

  // Whatever the card holds now, they're as many as the journal knows of, and teach the same model.
  claim if succeeds {
    any Journal.base_model returned base { @has_learned(base, result) }
  }

  @check_not_dropped()
  @read_all(@reader())
}

// Returns the entries from the number `first` on, each with its number.
pub fn Journal.entries_from(self, first: Int) -> List<Numbered> fails Problem | Fault uses Card {
  claim never uses Card.write

  @check_readable(first)
  if first > @entry_count { return [] }
  var kept = @read_all(@reader())
  with_numbers(first, kept.split_off(first - @released_count - 1))
}

fn with_numbers(first: Count, take entries: List<List<u8>>) -> List<Numbered> {
  claim result.size == entries.size
  claim every at, found in result { found.number == first + at and found.entry == entries[at] }

  var numbered = List<Numbered>()
  for at, entry in take entries { numbered.push(Numbered { number: first + at, entry }) }
  numbered
}

// A reader may start one past the newest entry, and then finds nothing.
fn Journal.check_readable(self, first: Int) {
  @check_not_dropped()
  if not (1 <= first <= @entry_count + 1) { fail Problem.no_such_entry }
  if first <= @released_count { fail Problem.released }
}

internal fn Journal.reader(self) -> Reader {
  Reader.new(@base_model(), @root.ring.read(0, @end_place))
}

// The model that has learned just the released entries.
fn Journal.base_model(self) -> Model {
  claim if @released_count == 0 { succeeds and result == Model {} }

  if @released_count == 0 { return Model {} }
  at = @root.base_slot.at
  base = checkpoint.decode(Card.read(at, checkpoint.size)) else fail Problem.damaged(at)
  if base.entry_count != @released_count { fail Problem.damaged(at) }
  base.model
}

// Whether these entries would give it just the count and the model that it has.
spec fn Journal.has_learned(self, base: Model, entries: [List<u8>]) -> Bool {
  @released_count + entries.size == @entry_count and model_after(base, entries) == @model
}

fn Journal.read_all(self, take reader: Reader) -> List<List<u8>> fails Problem {
  proved require reader.size() == @end_place and reader.has_learned([])
  claim if succeeds { @has_learned(reader.base, result) }
  claim every history: History {
    if reader.has_read(history, 0) and @has_learned(reader.base, history.kept()) {
      succeeds and result == history.kept()
    }
  }

  spec start = reader
  var entries = List<List<u8>>()
  while @read_next(edit reader) {
    invariant reader.size() == @end_place
      and reader.base == start.base
      and reader.has_learned(entries)
    invariant every history: History {
      if start.has_read(history, 0) {
        entries.is_prefix_of(history.kept()) and reader.has_read(history, entries.size)
      }
    }

    decreases reader.bytes_left()

    entries.push(reader.entry)
  }

  entries
}

// Returns false at the log's end.
fn Journal.read_next(self, edit reader: Reader) -> Bool {
  proved require reader.size() == @end_place

  match reader.next() {
    :entry => true
    :end if @released_count + reader.entry_count == @entry_count and reader.model == @model => false
    // Each record was good, but they aren't the ones that this journal knows of.
    :end => fail Problem.damaged(@root.ring.oldest)
    :no_record => fail Problem.damaged(@root.ring.address(reader.at))
  }
}
