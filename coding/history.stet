// What it means for a card to hold a list of entries. Only proofs use this, and the rules in
// proved.stet are stated in its words.
import ../card { blank }
import ./checkpoint { Point }
import ./layout { Side, Slot, formatted_at, log_start, selector_at, signature, signature_at }
import ./model { Model }
import ./plain_coder { code_of }
import ./recent { Recent, model_after }
import ./record { mark, record_of }

// The limit that a card was formatted with, and the entries that have been added since.
pub spec data History { replay_limit: Int, entries: List<List<u8>> = [] }
  where 0 <= replay_limit < 1 << 32, every entry in entries { entry.size <= Size.max_items() }

pub spec fn History.plus(self, entry: [u8]) -> History {
  opaque

  require entry.size <= Size.max_items()

  claim result.replay_limit == @replay_limit and result.entries == @entries + [entry]
  claim result.log() == @log().plus(entry)

  History { replay_limit: @replay_limit, entries: @entries + [entry] }
}

// How they're laid out. It depends on nothing else, so a cut can't cost anything that was learned.
pub spec fn History.log(self) -> Log {
  opaque

  decreases @entries.size
  claim result.recent.saved.replay_limit == @replay_limit and result.recent.is_within_limit()
  claim result.recent.saved.end == log_start + result.older.size
  claim result.recent.saved.entry_count <= result.recent.saved.end
  claim result.recent.entry_count() == @entries.size
  claim result.recent.model() == model_after(Model {}, @entries)

  last = @entries.last() else {
    saved = Point { replay_limit: @replay_limit, end: log_start, entry_count: 0, model: Model {} }
    return Log { older: [], side: :left, slot: :first, recent: Recent { saved } }
  }

  @first(@entries.size - 1).log().plus(last)
}

pub spec fn History.first(self, count: Int) -> History {
  require 0 <= count <= @entries.size

  History { replay_limit: @replay_limit, entries: @entries[..count] }
}

// The records before the current checkpoint, the slot that it's in, and the entries after it.
pub spec data Log { older: List<u8>, side: Side, slot: Slot, recent: Recent }

pub spec fn Log.records(self) -> List<u8> { @older + @recent.records() }
pub spec fn Log.end(self) -> Int { @recent.end() }

// An entry that would pass the limit goes behind a blank, and the model is saved after it.
pub spec fn Log.plus(self, entry: [u8]) -> Log {
  more = @recent.plus(entry)
  if more.is_within_limit() {
    return Log { older: @older, side: @side, slot: @slot, recent: more }
  }

  older = @records() + [blank] + record_of(@recent.model(), entry)
  slot: Slot = if @slot is :second { :third } else { :second }
  Log { older, side: @side.other(), slot, recent: Recent { saved: @recent.saved_after(entry) } }
}

// The card holds just these entries, and is ready for the next.
pub spec fn History.is_on(self, card: [u8]) -> Bool {
  @has_records_on(card) and card[@log().end()] == blank
}

// The same, except that a cut may have left all of `pending` after them, with a torn mark.
pub spec fn History.is_left_on(self, card: [u8], pending: [u8]) -> Bool {
  opaque

  @is_on(card) or (@has_records_on(card) and @log().is_torn_on(card, pending))
}

pub spec fn History.has_records_on(self, card: [u8]) -> Bool {
  opaque

  claim if result { @log().end() < card.size }

  log = @log()
  log.end() < card.size
    and log.has_header_on(card)
    and card[log_start..log.recent.saved.end] == log.older
    and card[log.recent.saved.end..log.end()] == log.recent.records()
}

pub spec fn Log.has_header_on(self, card: [u8]) -> Bool {
  card.size >= log_start
    and card[formatted_at] != blank
    and card[signature_at..selector_at] == signature
    and Side.selected_by(card[selector_at]) == @side
    and checkpoint.holds(card[@slot.at..@slot.at + checkpoint.size], @recent.saved)
}

// The entry's code is after the log's end, with a blank after it. That leaves out its mark.
pub spec fn Log.is_followed_on(self, card: [u8], entry: [u8]) -> Bool {
  more = @recent.plus(entry)
  0 <= @end()
    and more.end() < card.size
    and card[@end() + 1..more.end()] == code_of(@recent.model(), entry)
    and card[more.end()] == blank
    and more.is_within_limit()
}

spec fn Log.is_torn_on(self, card: [u8], entry: [u8]) -> Bool {
  @is_followed_on(card, entry) and card[@end()] != mark(entry)
}

// The bytes after the checkpoint that recovery reads.
pub spec fn History.recovery_bytes(self, card: [u8]) -> [u8] {
  start = min(@log().recent.saved.end, card.size)
  card[start..min(start + @replay_limit + 1, card.size)]
}
