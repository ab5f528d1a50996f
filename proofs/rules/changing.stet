// What opening a log and each change to it leave on the card, wherever they're cut. Some steps
// are repeated for the prover's sake, as proved.stet explains.
part of proved

// The card holds the history's entries, and a cut may have fallen in appending `pending`.
pub fn open(edit card: FragileCard, history: ProofOnly<History>, pending: List<u8>) -> Journal
    fails Problem | Fault {
  proved require history.is_left_on(card.bytes, pending)

  // Only another cut can stop it, and it finds just those entries, with their model.
  claim never fails Problem
  claim if old card.has_power and old card.writes_left >= 1 { succeeds }
  claim if history.is_on(old card.bytes) { card.bytes == old card.bytes }
  claim if succeeds { result.is_for(history) }

  // It clears a torn mark, unless the card doesn't keep that write.
  claim if succeeds and (old card.writes_left >= 1 or not card.is_worn) {
    history.is_on(card.bytes)
  }

  // A cut in recovery loses nothing. It may tear a torn mark to the right one.
  claim history.is_left_on(card.bytes, pending) or history.plus(pending).is_on(card.bytes) by {
    card_lemmas.clearing_decides(history, old card.bytes, card.bytes, pending)
  }

  proof card_lemmas.recovery_reads_enough(history, card.bytes, pending)
  prove if card.has_power { root_on(card) == history.root }
  with Card = edit card { cutlog.open() }
}

// The journal may be any at all, such as one from before a cut or a format.
pub fn append(
  edit card: FragileCard,
  edit journal: Journal,
  entry: List<u8>,
  history: ProofOnly<History>,
  pending: List<u8>,
) fails Problem | Fault {
  spec is_older = history.root.is_of_older_card()
  spec longer = history.plus(entry)
  spec is_ready = is_up_to_date(old journal, history, old card.bytes)
  proved require history.is_left_on(card.bytes, pending)

  // A cut leaves the earlier entries, and either the whole of this one or none of it.
  claim card.bytes == old card.bytes
      or history.is_left_on(card.bytes, entry)
      or longer.is_on(card.bytes) by {
    if is_ready {
      spec log = history.log()

      // All that the log uses stays as it was, so only the mark or the selector can commit.
      prove keeps_log(log, old card.bytes, card.bytes)
      prove card.bytes[log.end_address()] == blank or log.is_followed_on(card.bytes, entry)

      // The next three steps only split a long search.
      spec next = log.root.after_save()
      prove if has_switched(log, card.bytes) {
        not log.recent.plus(entry).is_within_limit() and log.plus(entry).fits()
      }

      prove if has_switched(log, card.bytes) {
        card.bytes[next.side.at..next.side.at + root_size] == root.encode(next)
      }

      prove if has_switched(log, card.bytes) { has_root(card.bytes, next) }
      prove if has_switched(log, card.bytes) { has_hidden_record(log, card.bytes, entry) }
      prove if has_switched(log, card.bytes) {
        has_recovery_checkpoint_after(log, card.bytes, entry)
      }

      card_lemmas.append_decides(history, old card.bytes, card.bytes, entry)
    }
  }

  // An entry that's acknowledged is on the card, after all the earlier ones.
  claim if succeeds { longer.is_on(card.bytes) and journal.is_for(longer) }

  // A refusal changes nothing. It's only for a stale journal, an older card, or an entry that has
  // no room or no number.
  claim if fails Problem(_) { card.bytes == old card.bytes }
  claim if old card.has_power {
    (fails Problem.stale) == not is_ready
      and (fails Problem.older_card) == (is_ready and is_older)
      and (fails Problem.full) == (is_ready and not is_older and not longer.log().fits())
  }

  // Any other entry is accepted, if the power lasts.
  claim if is_ready
      and not is_older
      and longer.log().fits()
      and old card.has_power
      and old card.writes_left >= writes_to_append {
    succeeds
  }

  proof cutlog.matches_just_when_current(journal, history, card.bytes, pending)
  prove if card.has_power { is_current_on(card, journal) == journal.matches(card.bytes) }
  with Card = edit card { journal.append(entry) }
}

// The journal may be any at all, and so may the number.
pub fn release(
  edit card: FragileCard,
  edit journal: Journal,
  through: Int,
  history: ProofOnly<History>,
  pending: List<u8>,
) fails Problem | Fault {
  spec is_older = history.root.is_of_older_card()
  spec is_ready = is_up_to_date(old journal, history, old card.bytes)
  spec is_due = is_ready and not is_older and history.can_release(through)
  proved require history.is_left_on(card.bytes, pending)

  // A cut leaves all of those entries released or none, and the others as they were.
  claim if is_due {
    history.is_on(card.bytes) or history.release(through).is_on(card.bytes)
  } by {
    spec log = history.log()
    prove keeps_log(log, old card.bytes, card.bytes) and card.bytes[log.end_address()] == blank
    prove if has_switched(log, card.bytes) {
      has_base_checkpoint(history.release(through).log(), card.bytes)
    }

    card_lemmas.release_decides(history, old card.bytes, card.bytes, through)
  }

  // A release that's acknowledged is on the card.
  claim if is_due and succeeds {
    history.release(through).is_on(card.bytes) and journal.is_for(history.release(through))
  } by {
    prove has_switched(history.log(), card.bytes)
    card_lemmas.release_decides(history, old card.bytes, card.bytes, through)
  }

  // It goes through if the power lasts, however full the card is.
  claim if is_due and old card.has_power and old card.writes_left >= writes_to_save { succeeds }

  // Any other call changes nothing, and succeeds just if there's nothing left to release.
  claim if not is_due {
    card.bytes == old card.bytes and identical(journal, old journal)
  }

  claim if old card.has_power {
    (fails Problem.stale) == not is_ready
      and (fails Problem.older_card) == (is_ready and is_older)
      and (fails Problem.no_such_entry)
        == (is_ready and not is_older and through > history.entries().size)
  }

  claim if old card.has_power
      and is_ready
      and not is_older
      and through <= history.released_count() {
    succeeds
  }

  proof cutlog.matches_just_when_current(journal, history, card.bytes, pending)
  proof unfold history.has_records_on(card.bytes)
  proof card_lemmas.reading_gets_the_records(history, card.bytes)
  prove if card.has_power { is_current_on(card, journal) == journal.matches(card.bytes) }
  prove if card.has_power and is_due {
    reader_on(card, journal) is some(reader) and reader.has_read(history, 0)
  }

  with Card = edit card { journal.release(through) }
}

// The journal may be any at all, and so may the limit.
pub fn set_replay_limit(
  edit card: FragileCard,
  edit journal: Journal,
  replay_limit: Offset,
  history: ProofOnly<History>,
  pending: List<u8>,
) fails Problem | Fault {
  spec is_older = history.root.is_of_older_card()
  spec changed = history.with_limit(replay_limit)
  spec is_ready = is_up_to_date(old journal, history, old card.bytes)
  spec is_due = is_ready and not is_older and replay_limit != history.replay_limit
  proved require history.is_left_on(card.bytes, pending)

  // A cut leaves the same entries, with the old limit or the new.
  claim if is_due { history.is_on(card.bytes) or changed.is_on(card.bytes) } by {
    spec log = history.log()
    prove keeps_log(log, old card.bytes, card.bytes) and card.bytes[log.end_address()] == blank
    prove if has_switched(log, card.bytes) { has_recovery_checkpoint(changed.log(), card.bytes) }
    card_lemmas.limit_decides(history, old card.bytes, card.bytes, replay_limit)
  }

  // A limit that's acknowledged is on the card.
  claim if is_due and succeeds { changed.is_on(card.bytes) and journal.is_for(changed) } by {
    prove has_switched(history.log(), card.bytes)
    card_lemmas.limit_decides(history, old card.bytes, card.bytes, replay_limit)
  }

  // It goes through if the power lasts, however full the card is.
  claim if is_due and old card.has_power and old card.writes_left >= writes_to_save { succeeds }

  // Any other call changes nothing, and succeeds just if the log already has that limit.
  claim if not is_due {
    card.bytes == old card.bytes and identical(journal, old journal)
  }

  claim if old card.has_power {
    (fails Problem.stale) == not is_ready and (fails Problem.older_card) == (is_ready and is_older)
  }

  claim if old card.has_power and is_ready and not is_older and not is_due { succeeds }

  proof cutlog.matches_just_when_current(journal, history, card.bytes, pending)
  prove if card.has_power { is_current_on(card, journal) == journal.matches(card.bytes) }
  with Card = edit card { journal.set_replay_limit(replay_limit) }
}
