// What recovery has to find: a checkpoint, and the entries after it. Only proofs use this.
import ../../card { blank }
import ../../coding/checkpoint { Point, max_count }
import ../../coding/model { Model }
import ../../coding/record { mark, record_of }
import ../lemmas/unique_codes { codes_are_unique, starts_with_code }
import ./plain_coder { code_of }

pub spec fn model_after(model: Model, entries: [List<u8>]) -> Model {
  last = entries.last() else return model
  model_after(model, entries[..entries.size - 1]).after(last)
}

// Each entry is coded by the model that has learned all those before it.
pub spec fn records_of(model: Model, entries: [List<u8>]) -> List<u8> {
  claim result.size >= entries.size

  last = entries.last() else return []
  earlier = entries[..entries.size - 1]
  records_of(model, earlier) + record_of(model_after(model, earlier), last)
}

pub spec data Recent { point: Point, entries: List<List<u8>> = [] }

pub spec fn Recent.model(self) -> Model { model_after(@point.model, @entries) }
pub spec fn Recent.records(self) -> List<u8> { records_of(@point.model, @entries) }
pub spec fn Recent.entry_count(self) -> Int { @point.entry_count + @entries.size }
pub spec fn Recent.text_size(self) -> Int { @entries.sum(entry => entry.size) }

pub spec fn Recent.plus(self, entry: [u8]) -> Recent {
  opaque

  claim result.point == @point and result.entries == @entries + [entry]
  claim result.model() == @model().after(entry)
  claim result.records() == @records() + record_of(@model(), entry)
  claim result.text_size() == @text_size() + entry.size

  Recent { point: @point, entries: @entries + [entry] }
}

// The checkpoint that commits one more entry, whose record ends at this address.
pub spec fn Recent.point_after(self, entry: [u8], end_address: Int) -> Point {
  more = @plus(entry)
  Point { ..@point, end_address, entry_count: more.entry_count(), model: more.model() }
}

pub spec fn Recent.with_limit(self, replay_limit: Int) -> Recent {
  Recent { ..self, point: Point { ..@point, replay_limit } }
}

pub spec fn Recent.is_within_limit(self) -> Bool {
  @records().size <= @point.replay_limit and @text_size() <= @point.replay_limit
}

// Whether these bytes, which come after the checkpoint's end, hold just these entries. After them
// is a blank, or what a cut left of the mark of the entry `pending`.
pub spec fn Recent.is_in(self, bytes: [u8], pending: [u8]) -> Bool {
  opaque

  claim if result {
    @is_within_limit() and @records().size < bytes.size and @entry_count() <= max_count
  }

  size = @records().size
  @is_within_limit()
    and @entry_count() <= max_count
    and size < bytes.size
    and bytes[..size] == @records()
    and (bytes[size] == blank or @is_torn(bytes, pending))
}

// The next entry's code is whole and has its blank after it, but its mark is wrong.
pub spec fn Recent.is_torn(self, bytes: [u8], entry: [u8]) -> Bool {
  @is_followed_by(bytes, entry)
    and bytes[@records().size] != mark(entry)
    and bytes[@plus(entry).records().size] == blank
}

pub spec fn Recent.is_followed_by(self, bytes: [u8], entry: [u8]) -> Bool {
  @plus(entry).is_within_limit()
    and @plus(entry).records().size < bytes.size
    and bytes[@records().size + 1..@plus(entry).records().size] == code_of(@model(), entry)
}

// Whether no entries, and no cut, could have left these bytes after the checkpoint.
pub spec fn is_damaged(point: Point, bytes: [u8]) -> Bool {
  opaque

  every all: Recent {
    every pending: List<u8> { all.point != point or not all.is_in(bytes, pending) }
  }
}

// A reader that has got through some whole records is either at the end of those that the bytes
// hold, or in front of the next of them.
pub proof fn reading_is_on_course(done: Recent, all: Recent, bytes: [u8], pending: [u8]) {
  require done.point == all.point, done.records().is_prefix_of(bytes), all.is_in(bytes, pending)
  claim done == all
    or (done.entries.size < all.entries.size
      and done.is_followed_by(bytes, all.entries[done.entries.size])
      and bytes[done.records().size] == mark(all.entries[done.entries.size]))

  spec model = all.point.model
  if done.entries.size <= all.entries.size {
    records_are_unique(bytes, model, done.entries, all.entries)
    if done.entries.size < all.entries.size {
      next_record(bytes, model, all.entries, done.entries.size)
    }
  } else {
    records_are_unique(bytes, model, all.entries, done.entries)
    next_record(bytes, model, done.entries, all.entries.size)
    spec rest = bytes[all.records().size + 1..]
    codes_are_unique(rest, all.model(), pending, done.entries[all.entries.size])
  }
}

proof fn next_record(bytes: [u8], model: Model, entries: [List<u8>], count: Int) {
  require 0 <= count < entries.size, records_of(model, entries).is_prefix_of(bytes)
  decreases entries.size

  spec at = records_of(model, entries[..count]).size
  spec code = code_of(model_after(model, entries[..count]), entries[count])
  claim at + 1 + code.size <= records_of(model, entries).size
  claim bytes[at] == mark(entries[count]) and bytes[at + 1..at + 1 + code.size] == code
  claim starts_with_code(bytes[at + 1..], model_after(model, entries[..count]), entries[count])
  claim entries[..count].sum(entry => entry.size) + entries[count].size
    <= entries.sum(entry => entry.size)

  spec earlier = entries[..entries.size - 1]
  if count < earlier.size { next_record(bytes, model, earlier, count) }
}

proof fn records_are_unique(bytes: [u8], model: Model, fewer: [List<u8>], more: [List<u8>]) {
  require fewer.size <= more.size
  require records_of(model, fewer).is_prefix_of(bytes), records_of(model, more).is_prefix_of(bytes)
  decreases fewer.size
  claim fewer == more[..fewer.size]

  if fewer.last() is some(last) {
    spec earlier = fewer[..fewer.size - 1]
    records_are_unique(bytes, model, earlier, more)
    next_record(bytes, model, more, earlier.size)
    spec rest = bytes[records_of(model, earlier).size + 1..]
    codes_are_unique(rest, model_after(model, earlier), last, more[earlier.size])
  }
}
