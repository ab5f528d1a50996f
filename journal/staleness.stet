// Whether a journal still suits its card. A change, or a call about bookmarks, needs a journal that
// `is_current`. Reading asks for less: just that none of the journal's entries `was_dropped`.
part of cutlog

fn Journal.check_writable(self) {
  if not @is_current() { fail Problem.stale }
  if @root.is_of_older_card() { fail Problem.older_card }
}

// Whether `open` would give this very journal. A write that failed may still have committed its
// change, another Journal may have made one, or the card may have been formatted again. A new log
// can match the old one in all but one record, so nothing less than all that `open` reads will do.
internal fn Journal.is_current(self) -> Bool {
  claim bytes_read() <= most_to_read(@replay_limit)

  current = current_root() catch Problem(_) { return false }
  if current != @root or Card.read(current.saved.at, checkpoint.size) != @saved { return false }
  found = @root.ring.read(@end - @tail.size, @tail.size + 1)
  found[..@tail.size] == @tail and found[@tail.size] == blank
}

// Whether a format or another journal's release has dropped any of this journal's entries. Damage
// that recovery would report is left for the reading to find, so that the entries before it can
// still be read.
fn Journal.was_dropped(self) -> Bool {
  if @is_current() { return false }
  current = current_root() catch Problem(_) { return true }
  if current.ring != @root.ring or current.released_count != @released_count { return true }
  latest = find_log(current).journal catch Problem(_) { return false }

  // A format leaves the old records past the new log's end.
  if latest.end < @end { return true }

  // The card's log is either this one with more entries, or another. Only its records can say.
  if @root.ring.read(@end - @tail.size, @tail.size) != @tail { return true }
  not @reads_to_end(@reader() catch Problem(_) { return true })
}

fn Journal.reads_to_end(self, take reader: Reader) -> Bool {
  proved require reader.size() == @end
  claim every history: History {
    if reader.has_read(history, 0) and @has_learned(reader.base, history.kept()) { result }
  }

  spec start = reader
  while @read_next(edit reader) catch Problem(_) { return false } {
    invariant every history: History {
      if start.has_read(history, 0) { reader.has_read(history, reader.entry_count) }
    }

    decreases reader.bytes_left()
  }

  true
}
