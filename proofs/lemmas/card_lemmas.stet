// Lemmas about a card that holds a log: what's read from it, and what each write does to it.
import ../../card { Offset, blank }
import ../../coding/checkpoint
import ../../coding/layout { Side, formatted_at, root_size, selector_at, signature_at }
import ../../coding/record { mark, record_of }
import ../../coding/root { Root }
import ../terms/history { History, Log, release_shortens_replay }
import ../terms/plain_coder { code_of }
import ../terms/recent

// What `open` reads of such a card is enough to find its entries.
pub proof fn recovery_reads_enough(history: History, card: [u8], pending: [u8]) {
  require history.is_left_on(card, pending), pending.size <= Size.max_items()

  spec log = history.log()
  spec bytes = history.recovery_bytes(card)
  claim log.has_header_on(card)
  claim log.root.ring.place_of(log.recent.point.end_address) == log.saved_records.size
  claim log.root.is_of_older_card()
    or root.decode(card[log.root.side.at..log.root.side.at + root_size], log.root.side, card.size)
      == log.root
  claim log.recent.is_in(bytes, pending)
    and bytes[log.recent.records().size] == card[log.end_address()]
  claim not recent.is_damaged(log.recent.point, bytes)

  unfold history.is_left_on(card, pending)
  spec all = log.root.ring.on(card)
  prove all[log.saved_records.size..log.end_place()] == log.recent.records()
  prove bytes[..log.recent.records().size] == log.recent.records()
  prove all[log.end_place()] == card[log.end_address()]
  if card[log.end_address()] != blank {
    spec code = code_of(log.recent.model(), pending)
    prove bytes[log.recent.records().size + 1..log.recent.records().size + 1 + code.size] == code
  }
}

// What a reader is given from such a card is just the kept records.
pub proof fn reading_gets_the_records(history: History, card: [u8]) {
  require history.has_records_on(card)
  claim history.root.ring.part_on(card, 0, history.log().end_place()) == history.log().records()
}

// Whatever a write leaves in the place of a mark, the entry after it is whole or isn't there.
proof fn mark_decides(history: History, before: [u8], after: [u8], entry: [u8]) {
  spec log = history.log()
  spec at = log.end_address()

  require entry.size <= Size.max_items()
  require history.has_records_on(before), log.is_followed_on(before, entry)
  require after.size == before.size, after == before.with_item_at(at, after[at])

  claim history.has_records_on(after)
  claim if after[at] == mark(entry) {
    history.plus(entry).is_on(after)
  } else {
    history.is_left_on(after, entry)
  }

  records_stay(history, before, after)
  prove log.is_followed_on(after, entry)
}

proof fn mark_commits(history: History, card: [u8], entry: [u8]) {
  spec log = history.log()

  require entry.size <= Size.max_items(), history.has_records_on(card)
  require log.is_followed_on(card, entry), card[log.end_address()] == mark(entry)

  claim history.plus(entry).is_on(card)
}

// Recovery writes to a torn mark, or else to nothing.
pub proof fn clearing_decides(history: History, before: [u8], after: [u8], pending: [u8]) {
  spec at = history.log().end_address()

  require pending.size <= Size.max_items()
  require history.is_left_on(before, pending), after.size == before.size
  require after == before or (before[at] != blank and after == before.with_item_at(at, after[at]))

  claim history.has_records_on(after)
  claim history.is_left_on(after, pending) or history.plus(pending).is_on(after)

  // Clearing is one more write in the place of the mark, so it can only decide for or against it.
  if after != before { mark_decides(history, before, after, pending) }
}

// Whether all that the log uses is as it was, apart from the selector and the place of its blank.
pub spec fn keeps_log(log: Log, before: [u8], after: [u8]) -> Bool {
  after.size == before.size
    and every at in 0..before.size { after[at] == before[at] or not is_used(log, at) }
}

spec fn is_used(log: Log, at: Int) -> Bool {
  ring = log.root.ring
  if at >= ring.oldest { return at - ring.oldest < log.end_place() }
  if at >= ring.start { return at + ring.size() - ring.oldest < log.end_place() }
  at < selector_at
    or log.root.side.at <= at < log.root.side.at + root_size
    or log.root.recovery_slot.at <= at < log.root.recovery_slot.at + checkpoint.size
    or log.root.base_slot.at <= at < log.root.base_slot.at + checkpoint.size
}

proof fn parts_stay(history: History, before: [u8], after: [u8]) {
  spec log = history.log()

  require history.has_records_on(before), keeps_log(log, before, after)

  claim after[formatted_at] != blank
    and after[signature_at..selector_at] == before[signature_at..selector_at]
  claim log.root.ring.on(after)[..log.end_place()] == log.records()
  claim log.root.released_count == 0
    or checkpoint.holds(log.root.base_slot.on(after), log.base_point())
  claim checkpoint.holds(log.root.recovery_slot.on(after), log.recent.point)
}

pub spec fn has_switched(log: Log, card: [u8]) -> Bool {
  card.get(selector_at) is some(selector) and Side.selected_by(selector) != log.root.side
}

// Whether this root is in its place, whether or not the selector picks it.
pub spec fn has_root(card: [u8], next: Root) -> Bool {
  card.size == next.ring.card_size
    and not next.is_of_older_card()
    and root.holds(card[next.side.at..next.side.at + root_size], next)
}

// The next root is in its place, and so is the checkpoint that its recovery starts from. A change
// of limit saves that one.
pub spec fn has_recovery_checkpoint(next: Log, card: [u8]) -> Bool {
  has_root(card, next.root)
    and checkpoint.holds(next.root.recovery_slot.on(card), next.recent.point)
}

// The same for the log that has one more entry, which has to fit. An append saves that one.
pub spec fn has_recovery_checkpoint_after(log: Log, card: [u8], entry: [u8]) -> Bool {
  next = log.plus(entry)
  next.fits() and has_recovery_checkpoint(next, card)
}

// The next root is in its place, and so is the checkpoint that its reading starts from. A release
// saves that one.
pub spec fn has_base_checkpoint(next: Log, card: [u8]) -> Bool {
  has_root(card, next.root) and checkpoint.holds(next.root.base_slot.on(card), next.base_point())
}

// The entry would pass the limit, and its record is behind the log's blank.
pub spec fn has_hidden_record(log: Log, card: [u8], entry: [u8]) -> Bool {
  not log.recent.plus(entry).is_within_limit()
    and log.has_next_on(card, record_of(log.recent.model(), entry) + [blank])
    and card[log.end_address()] == blank
}

// However far an append gets, it leaves the earlier entries, and all of the new one or none of it.
pub proof fn append_decides(history: History, before: [u8], after: [u8], entry: [u8]) {
  spec log = history.log()

  require entry.size <= Size.max_items(), history.is_on(before)
  require keeps_log(log, before, after)
  require after[log.end_address()] == blank or log.is_followed_on(after, entry)
  require if has_switched(log, after) {
    has_hidden_record(log, after, entry) and has_recovery_checkpoint_after(log, after, entry)
  }

  claim if has_switched(log, after) or after[log.end_address()] == mark(entry) {
    history.plus(entry).is_on(after)
  } else {
    history.is_left_on(after, entry)
  }

  if has_switched(log, after) {
    saving_commits(history, before, after, entry)
  } else {
    records_stay(history, before, after)
    if after[log.end_address()] == mark(entry) { mark_commits(history, after, entry) }
  }
}

// However far a release gets, it leaves all of its entries released or none.
pub proof fn release_decides(history: History, before: [u8], after: [u8], through: Int) {
  spec log = history.log()

  require history.is_on(before), history.can_release(through)
  require keeps_log(log, before, after), after[log.end_address()] == blank
  require if has_switched(log, after) { has_base_checkpoint(history.release(through).log(), after) }

  claim if has_switched(log, after) {
    history.release(through).is_on(after)
  } else {
    history.is_on(after)
  }

  if has_switched(log, after) {
    unfold history.has_records_on(before)
    parts_stay(history, before, after)
    release_shortens_replay(history, through)
    unfold history.release(through).has_records_on(after)
  } else {
    records_stay(history, before, after)
  }
}

// However far a change of limit gets, it leaves the same log with the old limit or the new.
pub proof fn limit_decides(history: History, before: [u8], after: [u8], replay_limit: Offset) {
  spec log = history.log()
  spec changed = history.with_limit(replay_limit)

  require history.is_on(before)
  require keeps_log(log, before, after), after[log.end_address()] == blank
  require if has_switched(log, after) { has_recovery_checkpoint(changed.log(), after) }

  claim if has_switched(log, after) { changed.is_on(after) } else { history.is_on(after) }

  if has_switched(log, after) {
    unfold history.has_records_on(before)
    parts_stay(history, before, after)
    unfold changed.has_records_on(after)
  } else {
    records_stay(history, before, after)
  }
}

proof fn records_stay(history: History, before: [u8], after: [u8]) {
  require history.has_records_on(before), keeps_log(history.log(), before, after)
  require not has_switched(history.log(), after)
  claim history.has_records_on(after)

  parts_stay(history, before, after)
}

proof fn saving_commits(history: History, before: [u8], after: [u8], entry: [u8]) {
  require entry.size <= Size.max_items()
  require history.has_records_on(before), keeps_log(history.log(), before, after)
  require has_switched(history.log(), after),
    has_recovery_checkpoint_after(history.log(), after, entry)
  require has_hidden_record(history.log(), after, entry)
  claim history.plus(entry).is_on(after)

  spec log = history.log()
  spec next = log.plus(entry)
  spec all = log.root.ring.on(after)
  unfold history.has_records_on(before)
  parts_stay(history, before, after)
  prove all[log.end_place()] == blank
  prove all[log.end_place() + 1..next.end_place() + 1]
    == record_of(log.recent.model(), entry) + [blank]
  prove all[next.end_place()] == blank and after[next.end_address()] == blank
  prove all[log.end_place() + 1..next.end_place()] == record_of(log.recent.model(), entry)
  prove all[..next.end_place()] == next.records()
  prove next.has_header_on(after)
  unfold history.plus(entry).has_records_on(after)
}
