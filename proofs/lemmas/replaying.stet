// Lemmas for recovery: wherever it stops, the bytes can't hold any other entries.
part of cutlog

// The part of the bytes that's given to the decoder for the next record.
spec fn next_code(done: Recent, bytes: [u8]) -> [u8] {
  require done.records().size + 1 < bytes.size

  bytes[done.records().size + 1..bytes.size - 1]
}

proof fn stops_at_blank(done: Recent, all: Recent, bytes: [u8], pending: [u8]) {
  require done.point == all.point, done.records().is_prefix_of(bytes), all.is_in(bytes, pending)
  require bytes.get(done.records().size) == blank
  claim done == all

  recent.reading_is_on_course(done, all, bytes, pending)
}

// Returns the entry whose code comes next, whether or not its mark is right.
spec fn next_entry(done: Recent, all: Recent, pending: [u8]) -> [u8] {
  all.entries.get(done.entries.size) else pending
}

// Behind a mark there's always a whole code, and a wrong mark can only be the last.
proof fn goes_on_past_mark(done: Recent, all: Recent, bytes: [u8], pending: [u8]) {
  spec entry = next_entry(done, all, pending)
  spec at = done.records().size

  require done.point == all.point, done.records().is_prefix_of(bytes), all.is_in(bytes, pending)
  require at < bytes.size, bytes[at] != blank, done.point.replay_limit < 1 << 32

  claim at + 1 < bytes.size
  claim not has_no_code(
    next_code(done, bytes),
    done.model(),
    done.point.replay_limit - done.text_size(),
  )
  claim every found: List<u8> {
    if starts_with_code(next_code(done, bytes), done.model(), found) and bytes[at] != mark(found) {
      done == all and bytes.get(at + record_of(done.model(), found).size) == blank
    }
  }

  claim every found: List<u8> {
    if starts_with_code(next_code(done, bytes), done.model(), found) and bytes[at] == mark(found) {
      done.entry_count() < max_count
    }
  }

  recent.reading_is_on_course(done, all, bytes, pending)
  prove done.is_followed_by(bytes, entry)
  spec code = next_code(done, bytes)
  prove starts_with_code(code, done.model(), entry)

  prove every found: List<u8> {
    if starts_with_code(code, done.model(), found) { found == entry }
  } by {
    unique_codes.codes_are_unique(code, done.model(), found, entry)
  }
}

// After a release, the rest of the journal's tail holds just what's left to replay.
proof fn release_finds_the_rest(journal: Journal, history: History, through: Int) {
  require journal.is_for(history), history.can_release(through)

  spec next = history.release(through).log()
  spec size = history.size_of(history.released_count(), through)
  spec tail_place = journal.end_place - journal.tail.size
  claim (through < history.saved_count) == (size < tail_place)
    and next.end_place() == journal.end_place - size
  claim next.recent.point
    == if through < history.saved_count { journal.recent.point } else { next.base_point() }
  claim next.recent.is_in(journal.tail[max(size - tail_place, 0)..] + [blank], [])

  release_shortens_replay(history, through)
}
