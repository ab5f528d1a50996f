// Lemmas about a card that holds a log: what's read from it, and what each write does to it.
import ../card { blank }
import ./checkpoint
import ./history { History, Log }
import ./layout { Side, formatted_at, log_start, selector_at, signature_at }
import ./model { Model }
import ./plain_coder { code_of }
import ./range_coder { has_no_code }
import ./recent { model_after }
import ./record { mark, record_of }
import ./unique_codes { codes_are_unique, starts_with_code }

// What `open` reads of such a card is enough to find its entries.
pub proof fn recovery_reads_enough(history: History, card: [u8], pending: [u8]) {
  spec log = history.log()
  spec bytes = history.recovery_bytes(card)

  require history.is_left_on(card, pending), pending.size <= Size.max_items()

  claim history.has_records_on(card) and log.has_header_on(card)
  claim log.recent.is_in(bytes, pending) and bytes[log.recent.records().size] == card[log.end()]

  claim not recent.is_damaged(log.recent.saved, bytes)
}

// Whatever a write leaves in the place of a mark, the entry after it is whole or isn't there.
proof fn mark_decides(history: History, before: [u8], after: [u8], entry: [u8]) {
  spec end = history.log().end()

  require history.has_records_on(before), history.log().is_followed_on(before, entry)
  require after.size == before.size, after == before.with_item_at(end, after[end])

  claim history.has_records_on(after)
  claim if after[end] == mark(entry) {
    history.plus(entry).is_on(after)
  } else {
    history.is_left_on(after, entry)
  }

  unfold history.has_records_on(before)
  unfold history.is_left_on(after, entry)
}

// Recovery writes to a torn mark, or else to nothing.
pub proof fn clearing_decides(history: History, before: [u8], after: [u8], pending: [u8]) {
  spec end = history.log().end()

  require pending.size <= Size.max_items()
  require history.is_left_on(before, pending), after.size == before.size, end < before.size
  require after == before
    or (before[end] != blank and after == before.with_item_at(end, after[end]))

  claim history.has_records_on(after)
  claim history.is_left_on(after, pending) or history.plus(pending).is_on(after)

  // Clearing is one more write in the place of the mark, so it can only decide for or against it.
  if after != before { mark_decides(history, before, after, pending) }
}

// Whether the header and the log's records are as they were, apart from the selector.
spec fn keeps_records(log: Log, before: [u8], after: [u8]) -> Bool {
  after.size == before.size
    and log_start <= log.end() < before.size
    and (after[formatted_at] == blank) == (before[formatted_at] == blank)
    and after[signature_at..selector_at] == before[signature_at..selector_at]
    and after[log_start..log.end()] == before[log_start..log.end()]
}

spec fn keeps_checkpoint(log: Log, before: [u8], after: [u8]) -> Bool {
  spec at = log.slot.at
  keeps_records(log, before, after)
    and Side.selected_by(after[selector_at]) == log.side
    and after[at..at + checkpoint.size] == before[at..at + checkpoint.size]
}

// The record is behind the log's blank, and the selector picks a checkpoint from after it.
spec fn has_saved(log: Log, before: [u8], after: [u8], entry: [u8]) -> Bool {
  next = log.plus(entry)
  keeps_records(log, before, after)
    and not log.recent.plus(entry).is_within_limit()
    and log.end() < next.end() < after.size
    and after[log.end()] == blank
    and after[log.end() + 1..next.end()] == record_of(log.recent.model(), entry)
    and after[next.end()] == blank
    and Side.selected_by(after[selector_at]) == next.side
    and checkpoint.holds(after[next.slot.at..next.slot.at + checkpoint.size], next.recent.saved)
}

// These are all the ways in which an append may leave the card.
spec fn is_step_of_append(log: Log, before: [u8], after: [u8], entry: [u8]) -> Bool {
  (keeps_checkpoint(log, before, after)
      and (after[log.end()] == blank or log.is_followed_on(after, entry)))
    or has_saved(log, before, after, entry)
}

spec fn is_committed(log: Log, before: [u8], after: [u8], entry: [u8]) -> Bool {
  (keeps_checkpoint(log, before, after)
      and after[log.end()] == mark(entry)
      and log.is_followed_on(after, entry))
    or has_saved(log, before, after, entry)
}

// Each of those ways leaves the earlier entries, and either all of the new one or none of it.
pub proof fn append_decides(history: History, before: [u8], after: [u8], entry: [u8]) {
  spec log = history.log()

  require entry.size <= Size.max_items()
  require history.is_on(before), is_step_of_append(log, before, after, entry)

  claim if is_committed(log, before, after, entry) {
    history.plus(entry).is_on(after)
  } else {
    history.is_left_on(after, entry)
  }

  if keeps_checkpoint(log, before, after) {
    records_stay(history, before, after)
  } else {
    saving_commits(history, before, after, entry)
  }
}

proof fn records_stay(history: History, before: [u8], after: [u8]) {
  require history.has_records_on(before), keeps_checkpoint(history.log(), before, after)
  claim history.has_records_on(after)
}

proof fn saving_commits(history: History, before: [u8], after: [u8], entry: [u8]) {
  require entry.size <= Size.max_items()
  require history.has_records_on(before), has_saved(history.log(), before, after, entry)
  claim history.plus(entry).is_on(after)

  spec log = history.log()
  prove after[log_start..log.end()] == log.records()
}

proof fn records_only_grow(history: History, count: Int) {
  require 0 <= count <= history.entries.size
  decreases history.entries.size
  claim history.first(count).log().records().is_prefix_of(history.log().records())

  if count < history.entries.size {
    spec shorter = history.first(history.entries.size - 1)
    records_only_grow(shorter, count)
    prove shorter.first(count) == history.first(count)
  }
}

// After some entries' records comes the next one's, perhaps behind a blank, and it decodes.
pub proof fn next_record_is_read(history: History, count: Int, found: [u8]) {
  require 0 <= count < history.entries.size

  spec records = history.log().records()
  spec entry = history.entries[count]
  spec model = model_after(Model {}, history.entries[..count])
  spec start = history.first(count).log().records().size
  spec at = start + if records.get(start) == blank { 1 } else { 0 }
  claim at < records.size and records[at] == mark(entry)
  claim history.first(count + 1).log().records().size == at + record_of(model, entry).size
  claim model_after(Model {}, history.entries[..count + 1]) == model.after(entry)
  claim not has_no_code(records[at + 1..], model, Size.max_items())
  claim if starts_with_code(records[at + 1..], model, found) { found == entry }

  spec next = history.first(count + 1)
  records_only_grow(history, count + 1)
  prove next.first(count) == history.first(count)
  prove next.log() == history.first(count).log().plus(entry) by { unfold next.log() }
  prove at + record_of(model, entry).size == next.log().records().size
  prove records[at..next.log().records().size] == record_of(model, entry)
  prove starts_with_code(records[at + 1..], model, entry) by {
    unfold starts_with_code(records[at + 1..], model, entry)
  }

  unfold has_no_code(records[at + 1..], model, Size.max_items())
  if starts_with_code(records[at + 1..], model, found) {
    codes_are_unique(records[at + 1..], model, found, entry)
  }
}
