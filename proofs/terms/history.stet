// What it means for a card to hold a list of entries. Only proofs use this, and the rules in
// proved.stet are stated in its words.
import ../../card { Offset, blank }
import ../../coding/checkpoint { Point, max_count }
import ../../coding/layout { log_start }
import ../../coding/model { Model }
import ../../coding/record { mark, record_of }
import ../../coding/root { Root }
import ./plain_coder { code_of }
import ./recent { Recent, model_after }
import ./stream { Stream }

// A log's limit, and all the entries that have been added since its format. The root says how many
// are released, and recovery starts after the first `saved_count`. The checkpoint that the last
// release saved still has the limit of that time, `base_limit`, which nothing goes by.
pub spec data History {
  replay_limit: Int,
  base_limit: Int,
  stream: Stream,
  root: Root,
  saved_count: Int,
}
  where 0 <= replay_limit < 1 << 32,
    root.released_count <= saved_count <= stream.entries.size,
    every index in saved_count..stream.entries.size { not stream.saves[index] }

pub spec fn History.new(replay_limit: Offset, card_size: Offset) -> History {
  require card_size > log_start

  History {
    replay_limit,
    base_limit: replay_limit,
    stream: Stream {},
    root: Root.new(card_size),
    saved_count: 0,
  }
}

// The entry that has the number n is entries()[n - 1].
pub spec fn History.entries(self) -> [List<u8>] { @stream.entries }
pub spec fn History.released_count(self) -> Int { @root.released_count }
pub spec fn History.kept(self) -> [List<u8>] { @entries()[@released_count()..] }

// All but the byte that a save adds depends only on the entries, and not on any cut or release.
pub spec fn History.plus(self, entry: [u8]) -> History {
  opaque

  require entry.size <= Size.max_items()

  claim result.replay_limit == @replay_limit and result.entries() == @entries() + [entry]
  claim result.released_count() == @released_count()
  claim result.log() == @log().plus(entry)

  is_saved = not @log().recent.plus(entry).is_within_limit()
  count = @entries().size
  longer = History {
    ..self,
    stream: @stream.plus(entry, is_saved),
    root: if is_saved { @root.after_save() } else { @root },
    saved_count: if is_saved { count + 1 } else { @saved_count },
  }

  proof {
    stream.earlier_records_stay(@stream, entry, is_saved, @released_count(), @saved_count)
    stream.earlier_records_stay(@stream, entry, is_saved, @released_count(), count)
    unfold longer.log()
    unfold @log()
  }

  prove longer.entries()[..@released_count()] == @entries()[..@released_count()]
  prove longer.entries()[..@saved_count] == @entries()[..@saved_count]
  prove longer.entries()[..count] == @entries()
  longer
}

// How many bytes the entries took, from after the number `from` up to the number `to`.
pub spec fn History.size_of(self, from: Int, to: Int) -> Int {
  require 0 <= from <= to <= @entries().size

  @stream.records(from, to).size
}

pub spec fn History.can_release(self, through: Int) -> Bool {
  @log().fits() and @released_count() < through <= @entries().size
}

// A release moves the root on. If it reaches the checkpoint, recovery starts from the release.
pub spec fn History.release(self, through: Int) -> History {
  opaque

  require @can_release(through)

  spec size = @size_of(@released_count(), through)
  claim result.replay_limit == @replay_limit and result.stream == @stream
  claim result.saved_count == max(@saved_count, through) and result.base_limit == @replay_limit
  claim size <= @log().end_place() and result.log().records() == @log().records()[size..]
  claim result.root
    == @root.after_release(through, @root.ring.address_of(size), through < @saved_count)

  proof stream.records_split(@stream, @released_count(), through, @entries().size)
  oldest = @root.ring.address_of(@size_of(@released_count(), through))
  History {
    ..self,
    base_limit: @replay_limit,
    root: @root.after_release(through, oldest, through < @saved_count),
    saved_count: max(@saved_count, through),
  }
}

// What's left to replay after a release is all that was, or the part after the released entries.
pub proof fn release_shortens_replay(history: History, through: Int) {
  require history.can_release(through), history.log().recent.is_within_limit()

  spec log = history.log()
  spec next = history.release(through).log()
  spec size = history.size_of(history.released_count(), through)
  claim next.recent.is_within_limit() and next.end_place() == log.end_place() - size
  claim if through < history.saved_count {
    size < log.saved_records.size and next.recent == log.recent
  } else {
    size >= log.saved_records.size
      and next.saved_records.is_empty()
      and next.recent.point == next.base_point()
      and next.recent.records() == log.recent.records()[size - log.saved_records.size..]
  }

  if through >= history.saved_count {
    stream.records_split(history.stream, history.released_count(), history.saved_count, through)
    prove next.recent.entries == log.recent.entries[through - history.saved_count..]
  }
}

// A change of limit moves the root on, and touches no entry or record.
pub spec fn History.with_limit(self, replay_limit: Offset) -> History {
  opaque

  claim result.replay_limit == replay_limit and result.stream == @stream
  claim result.root == @root.after_save()
  claim result.log() == @log().with_limit(replay_limit)

  is_saved = not @log().recent.with_limit(replay_limit).is_within_limit()
  changed = History {
    ..self,
    replay_limit,
    root: @root.after_save(),
    saved_count: if is_saved { @entries().size } else { @saved_count },
  }

  proof {
    unfold changed.log()
    unfold @log()
  }

  changed
}

// How they're laid out.
pub spec fn History.log(self) -> Log {
  opaque

  claim result.root == @root and result.base == @stream.model_at(@released_count())
  claim result.recent.point.replay_limit == @replay_limit and result.base_limit == @base_limit
  claim result.recent.point.end_address == @root.ring.address_of(result.saved_records.size)
  claim result.recent.point.entry_count == @saved_count
  claim result.recent.entry_count() == @entries().size
  claim result.recent.model() == model_after(Model {}, @entries())
  claim result.records() == @stream.records(@released_count(), @entries().size)

  proof {
    stream.records_split(@stream, @released_count(), @saved_count, @entries().size)
    stream.unsaved_records(@stream, @saved_count, @entries().size)
    stream.learning_carries_on(@stream, @saved_count, @entries().size)
  }

  saved_records = @stream.records(@released_count(), @saved_count)
  point = Point {
    replay_limit: @replay_limit,
    end_address: @root.ring.address_of(saved_records.size),
    entry_count: @saved_count,
    model: @stream.model_at(@saved_count),
  }

  Log {
    root: @root,
    base: @stream.model_at(@released_count()),
    base_limit: @base_limit,
    saved_records,
    recent: Recent { point, entries: @entries()[@saved_count..] },
  }
}

// The model that has learned the released entries, the kept records before the current checkpoint,
// and the entries after it.
pub spec data Log {
  root: Root,
  base: Model,
  base_limit: Int,
  saved_records: List<u8>,
  recent: Recent,
}

pub spec fn Log.records(self) -> List<u8> { @saved_records + @recent.records() }
pub spec fn Log.end_place(self) -> Int { @saved_records.size + @recent.records().size }
pub spec fn Log.end_address(self) -> Int { @root.ring.address_of(@end_place()) }

// Whether the ring has room for the records and a blank, and each entry has a number.
pub spec fn Log.fits(self) -> Bool {
  @end_place() < @root.ring.size() and @recent.entry_count() <= max_count
}

// An entry that would pass the limit goes behind a blank, and the model is saved after it.
pub spec fn Log.plus(self, entry: [u8]) -> Log {
  more = @recent.plus(entry)
  if more.is_within_limit() { return Log { ..self, recent: more } }
  saved_records = @records() + [blank] + record_of(@recent.model(), entry)
  point = @recent.point_after(entry, @root.ring.address_of(saved_records.size))
  Log { ..self, root: @root.after_save(), saved_records, recent: Recent { point } }
}

// If the entries since the checkpoint pass the new limit, the model is saved after them.
pub spec fn Log.with_limit(self, replay_limit: Int) -> Log {
  same = @recent.with_limit(replay_limit)
  if same.is_within_limit() {
    return Log { ..self, root: @root.after_save(), recent: same }
  }

  point = Point {
    replay_limit,
    end_address: @end_address(),
    entry_count: @recent.entry_count(),
    model: @recent.model(),
  }

  Log { ..self, root: @root.after_save(), saved_records: @records(), recent: Recent { point } }
}

// The card holds just these entries, and is ready for the next.
pub spec fn History.is_on(self, card: [u8]) -> Bool {
  @has_records_on(card) and card[@log().end_address()] == blank
}

// The same, except that a cut may have left all of `pending` after them, with a torn mark.
pub spec fn History.is_left_on(self, card: [u8], pending: [u8]) -> Bool {
  opaque

  claim if result { @has_records_on(card) }

  @is_on(card) or (@has_records_on(card) and @log().is_torn_on(card, pending))
}

pub spec fn History.has_records_on(self, card: [u8]) -> Bool {
  opaque

  claim if result { @log().fits() and card.size == @root.ring.card_size }

  log = @log()
  log.fits()
    and log.recent.is_within_limit()
    and log.has_header_on(card)
    and @root.ring.on(card)[..log.end_place()] == log.records()
}

pub spec fn Log.has_header_on(self, card: [u8]) -> Bool {
  @root.is_on(card)
    and checkpoint.holds(@root.recovery_slot.on(card), @recent.point)
    and (@root.released_count == 0 or checkpoint.holds(@root.base_slot.on(card), @base_point()))
}

// The checkpoint that the last release saved.
pub spec fn Log.base_point(self) -> Point {
  Point {
    replay_limit: @base_limit,
    end_address: @root.ring.oldest,
    entry_count: @root.released_count,
    model: @base,
  }
}

// The entry's code is after the log's end, with a blank after it. That leaves out its mark.
pub spec fn Log.is_followed_on(self, card: [u8], entry: [u8]) -> Bool {
  more = Log { ..self, recent: @recent.plus(entry) }
  card.size == @root.ring.card_size
    and more.fits()
    and more.recent.is_within_limit()
    and @has_next_on(card, code_of(@recent.model(), entry) + [blank])
}

// Whether these bytes come just after the place of the log's blank.
pub spec fn Log.has_next_on(self, card: [u8], bytes: [u8]) -> Bool {
  card.size == @root.ring.card_size
    and 0 < bytes.size < @root.ring.size() - @end_place()
    and @root.ring.part_on(card, @end_place() + 1, bytes.size) == bytes
}

spec fn Log.is_torn_on(self, card: [u8], entry: [u8]) -> Bool {
  @is_followed_on(card, entry) and card[@end_address()] != mark(entry)
}

// The bytes after the checkpoint that recovery reads.
pub spec fn History.recovery_bytes(self, card: [u8]) -> [u8] {
  require @has_records_on(card)

  start = @log().saved_records.size
  @root.ring.part_on(card, start, min(@replay_limit + 1, @root.ring.size() - start))
}
