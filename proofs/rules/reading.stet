// What each way of reading gives, and when it's refused. Some steps are repeated for the prover's
// sake, as proved.stet explains.
part of proved

// Reading gives every kept entry exactly, in order, and nothing else.
pub fn entries(
  card: FragileCard,
  journal: Journal,
  history: ProofOnly<History>,
  pending: List<u8>,
) -> List<List<u8>> fails Problem | Fault {
  proved require history.is_left_on(card.bytes, pending) and journal.is_for(history)
  claim never fails Problem
  claim if card.has_power { succeeds and result == history.kept() }

  proof card_lemmas.recovery_reads_enough(history, card.bytes, pending)
  proof unfold history.has_records_on(card.bytes)
  proof stream.learning_carries_on(history.stream, history.released_count(), history.entries().size)
  prove if card.has_power { root_on(card) == history.root }
  proof card_lemmas.reading_gets_the_records(history, card.bytes)
  prove if card.has_power {
    reader_on(card, journal) is some(reader) and reader.has_read(history, 0)
  }

  prove if card.has_power { fate_on(card, journal) == :kept }
  with Card = copy card { journal.entries() }
}

// Reading from a number gives every later entry exactly, under its own number, or says why not.
pub fn entries_from(
  card: FragileCard,
  journal: Journal,
  first: Int,
  history: ProofOnly<History>,
  pending: List<u8>,
) -> List<Numbered> fails Problem | Fault {
  spec all = history.entries()
  proved require history.is_left_on(card.bytes, pending) and journal.is_for(history)
  claim if card.has_power {
    (fails Problem.released) == (1 <= first <= history.released_count())
      and (fails Problem.no_such_entry) == (first < 1 or first > all.size + 1)
      and succeeds == (history.released_count() < first <= all.size + 1)
  }

  claim if succeeds {
    result.size == all.size + 1 - first and every at, found in result {
      found.number == first + at and found.entry == all[first + at - 1]
    }
  }

  proof card_lemmas.recovery_reads_enough(history, card.bytes, pending)
  proof stream.learning_carries_on(history.stream, history.released_count(), all.size)
  prove if card.has_power { root_on(card) == history.root }
  proof card_lemmas.reading_gets_the_records(history, card.bytes)
  prove if card.has_power {
    reader_on(card, journal) is some(reader) and reader.has_read(history, 0)
  }

  with Card = copy card { journal.entries_from(first) }
}

// Reading from a bookmark gives every later entry exactly, each with its own bookmark, or says why
// not. The journal may be any at all, and so may the bookmark.
pub fn entries_after(
  card: FragileCard,
  journal: Journal,
  bookmark: Bookmark,
  history: ProofOnly<History>,
  pending: List<u8>,
) -> List<Bookmarked> fails Problem | Fault {
  spec is_ready = is_up_to_date(journal, history, card.bytes)
  spec is_behind = bookmark.number < history.released_count()
  proved require history.is_left_on(card.bytes, pending)
  claim if card.has_power {
    (fails Problem.stale) == not is_ready
      and (fails Problem.released) == (is_ready and is_behind)
      and (fails Problem.other_log) == (is_ready and not is_behind and not bookmark.is_in(history))
      and succeeds == (is_ready and not is_behind and bookmark.is_in(history))
  }

  claim if succeeds { cutlog.is_rest_of(history, bookmark.number, result) }

  proof cutlog.matches_just_when_current(journal, history, card.bytes, pending)
  proof unfold history.has_records_on(card.bytes)
  proof card_lemmas.reading_gets_the_records(history, card.bytes)
  prove if card.has_power { is_current_on(card, journal) == journal.matches(card.bytes) }
  prove if card.has_power and is_ready {
    reader_on(card, journal) is some(reader) and reader.has_read(history, 0)
  }

  with Card = copy card { journal.entries_after(bookmark) }
}

// A collector that starts again gets the log's own bookmark, from before all that it keeps.
pub fn oldest_bookmark(card: FragileCard, journal: Journal, history: ProofOnly<History>) -> Bookmark
    fails Problem | Fault {
  proved require is_up_to_date(journal, history, card.bytes)
  claim if card.has_power {
    succeeds and result.number == history.released_count() and result.is_in(history)
  }

  proof cutlog.matches_just_when_current(journal, history, card.bytes, [])
  prove if card.has_power { is_current_on(card, journal) }
  with Card = copy card { journal.oldest_bookmark() }
}

// A journal that has missed a change of limit still reads every kept entry.
pub fn read_behind_limit(
  card: FragileCard,
  journal: Journal,
  replay_limit: Offset,
  history: ProofOnly<History>,
  pending: List<u8>,
) -> List<List<u8>> fails Problem | Fault {
  spec changed = history.with_limit(replay_limit)
  proved require changed.is_left_on(card.bytes, pending) and journal.is_for(history)
  claim if card.has_power { succeeds and result == history.kept() }

  proof card_lemmas.recovery_reads_enough(changed, card.bytes, pending)
  proof stream.learning_carries_on(history.stream, history.released_count(), history.entries().size)
  prove if card.has_power { root_on(card) == changed.root }
  proof card_lemmas.reading_gets_the_records(changed, card.bytes)
  prove history.root.ring.part_on(
    card.bytes,
    history.log().saved_records.size,
    history.log().recent.records().size,
  ) == history.log().recent.records()
  prove if card.has_power {
    reader_on(card, journal) is some(reader) and reader.has_read(history, 0)
  }

  prove if card.has_power { fate_on(card, journal) == :kept }
  with Card = copy card { journal.entries() }
}

// A released entry doesn't come back through a journal from before the release.
pub fn read_behind_release(
  card: FragileCard,
  journal: Journal,
  first: Int,
  history: ProofOnly<History>,
  pending: List<u8>,
) -> Bool fails Fault {
  proved require history.is_left_on(card.bytes, pending)
  proved require journal.released_count < history.released_count()
  claim if card.has_power { succeeds and result }

  with Card = copy card {
    is_refused(:stale, () => _ = journal.entries())
      and is_refused(:stale, () => _ = journal.entries_from(first))
  }
}
