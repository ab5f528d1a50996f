// Lemmas for `is_current`: a journal matches a card just when it's the journal of that card's log.
part of cutlog

internal spec fn Journal.matches(self, card: [u8]) -> Bool {
  card.size == @root.ring.card_size
    and card[formatted_at] != blank
    and card[signature_at..selector_at] == signature
    and Side.selected_by(card[selector_at]) == @root.side
    and card[@root.saved.at..@root.saved.at + checkpoint.size] == @saved
    and card[@end - @tail.size..@end] == @tail
    and card[@end] == blank
}

internal proof fn matches_just_when_current(
  journal: Journal,
  history: History,
  card: [u8],
  pending: [u8],
) {
  require history.is_left_on(card, pending), pending.size <= Size.max_items()
  claim journal.matches(card) == (journal.is_for(history, card) and history.is_on(card))

  spec log = history.log()
  spec saved = card[log.slot.at..log.slot.at + checkpoint.size]
  card_lemmas.recovery_reads_enough(history, card, pending)
  if journal.matches(card) {
    stops_at_blank(journal.recent, log.recent, history.recovery_bytes(card), pending)
  }

  if journal.is_for(history, card) {
    checkpoint.is_held_in_one_way(saved, journal.saved, log.recent.saved)
  }
}
