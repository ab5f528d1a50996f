// Lemmas for `is_current`: a journal matches a card just when it's the journal of that card's log.
part of cutlog

internal spec fn Journal.matches(self, card: [u8]) -> Bool {
  @root.is_on(card)
    and @root.recovery_slot.on(card) == @checkpoint_bytes
    and @root.ring.part_on(card, @end_place - @tail.size, @tail.size + 1) == @tail + [blank]
}

internal proof fn matches_just_when_current(
  journal: Journal,
  history: History,
  card: [u8],
  pending: [u8],
) {
  require history.is_left_on(card, pending), pending.size <= Size.max_items()
  claim journal.matches(card) == (journal.is_for(history) and history.is_on(card))

  spec log = history.log()
  spec on_card = log.root.recovery_slot.on(card)
  card_lemmas.recovery_reads_enough(history, card, pending)
  unfold history.has_records_on(card)
  prove log.root.ring.on(card)[log.saved_records.size..log.end_place()] == log.recent.records()
  if journal.matches(card) {
    prove journal.root == log.root
    prove journal.recent.point == log.recent.point
    prove journal.end_place - journal.tail.size == log.saved_records.size
    stops_at_blank(journal.recent, log.recent, history.recovery_bytes(card), pending)
  }

  if journal.is_for(history) {
    checkpoint.is_held_in_one_way(on_card, journal.checkpoint_bytes, log.recent.point)
  }
}
