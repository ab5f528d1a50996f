// The log's main rules. Each function here makes one real call on a card whose power may be cut in
// any write. What one claims of the card is what the next requires, so they cover any run of calls
// and cuts. This file has no "pub module" line, so the package's users can't import it.
import ./card { Card, Fault, Offset, blank }
import ./coding/card_lemmas
import ./coding/history { History }
import ./coding/layout { formatted_at, log_start }
import ./cutlog { Journal, Problem, min_card_size }
import ./fragile_card { FragileCard }

// The card may hold anything.
pub fn format(edit card: FragileCard, replay_limit: Offset) -> Journal fails Problem | Fault {
  spec empty = History { replay_limit }
  claim never panics
  claim if succeeds { empty.is_on(card.bytes) and result.is_for(empty, card.bytes) }
  claim if old card.bytes.size >= min_card_size
      and old card.has_power
      and old card.writes_left >= 6 {
    succeeds
  }

  // After a cut, the card is as it was, or isn't formatted, or holds the empty log.
  claim card.bytes.size == old card.bytes.size
  claim card.bytes == old card.bytes
    or card.bytes[formatted_at] == blank
    or empty.is_on(card.bytes)
    or (old card.bytes[formatted_at] != blank and card.bytes[1..] == (old card.bytes)[1..])

  proof unfold empty.log()
  with Card = edit card { cutlog.format(replay_limit) }
}

pub fn open(edit card: FragileCard, history: ProofOnly<History>, pending: List<u8>) -> Journal
    fails Problem | Fault {
  proved require history.is_left_on(card.bytes, pending)
  claim never fails Problem
  claim if old card.has_power and old card.writes_left >= 1 { succeeds }
  claim if history.is_on(old card.bytes) { card.bytes == old card.bytes }
  claim if succeeds {
    history.is_on(card.bytes) and result.is_for(history, card.bytes)
  } by {
    card_lemmas.clearing_decides(history, old card.bytes, card.bytes, pending)
  }

  claim history.is_left_on(card.bytes, pending) or history.plus(pending).is_on(card.bytes) by {
    card_lemmas.clearing_decides(history, old card.bytes, card.bytes, pending)
  }

  proof card_lemmas.recovery_reads_enough(history, card.bytes, pending)
  with Card = edit card { cutlog.open() }
}

// The journal may be any at all, such as one from before a cut or a format.
pub fn append(
  edit card: FragileCard,
  edit journal: Journal,
  entry: List<u8>,
  history: ProofOnly<History>,
  pending: List<u8>,
) fails Problem | Fault {
  spec longer = history.plus(entry)
  spec is_ready = (old journal).is_for(history, old card.bytes) and history.is_on(old card.bytes)
  proved require history.is_left_on(card.bytes, pending)
  claim if succeeds {
    longer.is_on(card.bytes) and journal.is_for(longer, card.bytes)
  } by {
    card_lemmas.append_decides(history, old card.bytes, card.bytes, entry)
  }

  claim card.bytes == old card.bytes
      or history.is_left_on(card.bytes, entry)
      or longer.is_on(card.bytes) by {
    if is_ready {
      card_lemmas.append_decides(history, old card.bytes, card.bytes, entry)
    }
  }

  claim if fails Problem(_) { card.bytes == old card.bytes }

  claim if old card.has_power {
    (fails Problem.stale) == not is_ready
      and (fails Problem.full) == (is_ready and longer.log().end() >= old card.bytes.size)
  }

  claim if is_ready
      and longer.log().end() < old card.bytes.size
      and old card.has_power
      and old card.writes_left >= 3 {
    succeeds
  }

  proof cutlog.matches_just_when_current(journal, history, card.bytes, pending)
  with Card = edit card { journal.append(entry) }
}

// Reading gives every entry exactly, in order, and nothing else.
pub fn entries(
  card: FragileCard,
  journal: Journal,
  history: ProofOnly<History>,
  pending: List<u8>,
) -> List<List<u8>> fails Problem | Fault {
  proved require history.is_left_on(card.bytes, pending) and journal.is_for(history, card.bytes)
  claim never fails Problem
  claim if card.has_power { succeeds and result == history.entries }

  proof card_lemmas.recovery_reads_enough(history, card.bytes, pending)
  proof unfold history.has_records_on(card.bytes)
  prove card.bytes[log_start..history.log().end()] == history.log().records()
  with Card = copy card { journal.entries() }
}
