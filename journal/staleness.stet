// Whether a journal is stale, which depends on what it's asked to do. To change the log, or to use
// a bookmark, it has to be current. To read, it's enough that none of its entries has been dropped.
part of cutlog

fn Journal.check_writable(self) {
  @check_current()
  if @root.is_of_older_card() { fail Problem.older_card }
}

fn Journal.check_current(self) {
  if not @is_current() { fail Problem.stale }
}

// Damage is left for the reading to find, so that the entries before it can still be read.
fn Journal.check_not_dropped(self) {
  if @fate_of_entries() is :dropped { fail Problem.stale }
}

// Whether `open` would give this very journal. A write that failed may still have committed its
// change, another Journal may have made one, or the card may have been formatted again. A new log
// can match the old one in all but one record, so nothing less than all that `open` reads will do.
internal fn Journal.is_current(self) -> Bool {
  claim bytes_read() <= most_to_read(@replay_limit)

  current = current_root() catch Problem(_) { return false }
  if current != @root or Card.read(current.recovery_slot.at, checkpoint.size) != @checkpoint_bytes {
    return false
  }

  found = @root.ring.read(@end_place - @tail.size, @tail.size + 1)
  found[..@tail.size] == @tail and found[@tail.size] == blank
}

// What has become of the entries that a journal knows of. They're :dropped if a format or another
// journal's release took any of them, or if the card can't show that its log is still theirs.
internal type Fate = kept | dropped | in_damaged_log

internal fn Journal.fate_of_entries(self) -> Fate {
  if @is_current() { return :kept }

  // A card whose format was cut has no root, and without one nothing says whose the records are.
  current = current_root() catch Problem(_) { return :dropped }
  if current.ring != @root.ring or current.released_count != @released_count { return :dropped }

  // The log starts where the journal's did. No cut or change makes recovery fail, but damage does.
  found = find_log(current) catch Problem(_) { return :in_damaged_log }

  // A format leaves the old records past the new log's end.
  if found.journal.end_place < @end_place { return :dropped }

  // The card's log is either this one with more entries, or another. Only its records can say, so
  // it counts as another if the model that they start from can't be read.
  if @root.ring.read(@end_place - @tail.size, @tail.size) != @tail { return :dropped }
  reader = @reader() catch Problem(_) { return :dropped }
  if @reads_to_end(reader) { :kept } else { :dropped }
}

// Whether the reader's records are as many as this journal knows of, and teach the same model.
fn Journal.reads_to_end(self, take reader: Reader) -> Bool {
  proved require reader.size() == @end_place
  claim every history: History {
    if reader.has_read(history, 0) and @has_learned(reader.base, history.kept()) { result }
  }

  spec start = reader
  while @read_next(edit reader) catch Problem(_) { return false } {
    invariant every history: History {
      if start.has_read(history, 0) { reader.has_read(history, reader.entry_count) }
    }

    decreases reader.bytes_left()
  }

  true
}
