// Lemmas about a card that holds a log: what's read from it, and what each write does to it.
import ../card { blank }
import ./checkpoint
import ./history { History }
import ./recent
import ./record { mark }

pub proof fn recovery_reads_enough(history: History, card: [u8], pending: [u8]) {
  spec log = history.log()
  spec bytes = history.recovery_bytes(card)

  require history.is_left_on(card, pending), pending.size <= Size.max_items()

  claim history.has_records_on(card) and log.has_header_on(card)
  claim log.recent.is_in(bytes, pending) and bytes[log.recent.records().size] == card[log.end()]

  claim not recent.is_damaged(log.recent.saved, bytes)

  unfold history.is_left_on(card, pending)
  unfold history.has_records_on(card)
  unfold log.recent.is_in(bytes, pending)
}

// Whatever a write leaves in the place of a mark, the entry after it is whole or isn't there.
pub proof fn mark_decides(history: History, before: [u8], after: [u8], entry: [u8]) {
  spec end = history.log().end()

  require history.has_records_on(before), history.log().is_followed_on(before, entry)
  require after.size == before.size, after == before.with_item_at(end, after[end])

  claim history.has_records_on(after)
  claim if after[end] == mark(entry) {
    history.plus(entry).is_on(after)
  } else {
    history.is_left_on(after, entry)
  }

  spec slot = history.log().slot
  prove after[slot.at..slot.at + checkpoint.size] == before[slot.at..slot.at + checkpoint.size]
  unfold history.has_records_on(before)
  unfold history.has_records_on(after)
  unfold history.plus(entry).has_records_on(after)
  unfold history.is_left_on(after, entry)
}

// Recovery writes to a torn mark, or else to nothing.
pub proof fn clearing_decides(history: History, before: [u8], after: [u8], pending: [u8]) {
  spec end = history.log().end()

  require history.is_left_on(before, pending), after.size == before.size, end < before.size
  require after == before
    or (before[end] != blank and after == before.with_item_at(end, after[end]))

  claim history.has_records_on(after)
  claim history.is_left_on(after, pending) or history.plus(pending).is_on(after)

  unfold history.is_left_on(before, pending)
  if after != before { mark_decides(history, before, after, pending) }
}
