// What `format` leaves on a card, and what the other calls do until it has finished.
part of proved

// The card may hold anything.
pub fn format(edit card: FragileCard, replay_limit: Offset) -> Journal fails Problem | Fault {
  spec empty = History.new(replay_limit, max(old card.bytes.size, min_card_size))
  claim never panics
  claim if succeeds { empty.is_on(card.bytes) and result.is_for(empty) }
  claim if old card.bytes.size >= min_card_size
      and card.has_power
      and old card.writes_left >= writes_to_format {
    succeeds
  }

  // After a cut, the card says what it did before, or isn't formatted, or holds the empty log.
  claim card.bytes.size == old card.bytes.size
  claim says_the_same(old card.bytes, card.bytes)
    or card.bytes[formatted_at] == blank
    or empty.is_on(card.bytes)

  // So however often it's cut, a new card never comes to look like one that holds other data.
  claim if is_unformatted(old card.bytes) { is_unformatted(card.bytes) or empty.is_on(card.bytes) }

  proof unfold empty.log()
  with Card = edit card { cutlog.format(replay_limit) }
}

// This is the README's rule. It takes in a new card, whether that's all 0xff or all zeros.
spec fn is_unformatted(card: [u8]) -> Bool {
  card.size >= min_card_size and (card[0] == 0xff or every at in 1..=278 { card[at] == 0 })
}

// At most the byte that says "formatted" has changed, to another value that says so too.
spec fn says_the_same(before: [u8], after: [u8]) -> Bool {
  after == before
    or (after.size == before.size
      and before[formatted_at] != blank
      and after[formatted_at] != blank
      and after[formatted_at + 1..] == before[formatted_at + 1..])
}

// Only a format changes a card that isn't formatted, and no journal can read from one.
pub fn use_unformatted(
  edit card: FragileCard,
  edit journal: Journal,
  entry: [u8],
  number: Int,
  replay_limit: Offset,
) -> Bool fails Fault {
  proved require is_unformatted(card.bytes)
  claim card.bytes == old card.bytes
  claim if card.has_power { succeeds and result }

  // Saying what the first reads find keeps this proof short.
  prove root_on(card) is none and not is_current_on(card, journal)
  with Card = edit card {
    is_refused(:not_formatted, () => _ = cutlog.open())
      and is_refused(:stale, () => _ = journal.entries())
      and is_refused(:stale, () => _ = journal.entries_from(number))
      and is_refused(:stale, () => journal.append(entry))
      and is_refused(:stale, () => journal.release(number))
      and is_refused(:stale, () => journal.set_replay_limit(replay_limit))
  }
}
