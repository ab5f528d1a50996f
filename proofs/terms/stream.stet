// Every entry since the format, and the records that an endless card would hold for them. A real
// card holds the records of those that are kept. Only proofs use this.
import ../../card { blank }
import ../../coding/model { Model }
import ../../coding/range_coder { has_no_code }
import ../../coding/record { mark, record_of }
import ../lemmas/unique_codes { codes_are_unique, starts_with_code }
import ./recent { model_after, records_of }

// `saves` says of each entry whether it was committed by saving the model.
pub spec data Stream { entries: List<List<u8>> = [], saves: List<Bool> = [] }
  where saves.size == entries.size, every entry in entries { entry.size <= Size.max_items() }

pub spec fn Stream.plus(self, entry: [u8], is_saved: Bool) -> Stream {
  require entry.size <= Size.max_items()

  Stream { entries: @entries + [entry], saves: @saves + [is_saved] }
}

// The model that has learned this many entries.
pub spec fn Stream.model_at(self, count: Int) -> Model {
  require 0 <= count <= @entries.size

  model_after(Model {}, @entries[..count])
}

// Each entry is coded by the model that has learned all those before it, released or not.
pub spec fn Stream.record(self, index: Int) -> List<u8> {
  require 0 <= index < @entries.size

  bytes = record_of(@model_at(index), @entries[index])
  if @saves[index] { [blank] + bytes } else { bytes }
}

// The records of entries[from..to].
pub spec fn Stream.records(self, from: Int, to: Int) -> List<u8> {
  require 0 <= from <= to <= @entries.size
  decreases to
  claim result.size >= to - from

  if from == to { [] } else { @records(from, to - 1) + @record(to - 1) }
}

pub proof fn records_split(stream: Stream, from: Int, middle: Int, to: Int) {
  require 0 <= from <= middle <= to <= stream.entries.size
  decreases to
  claim stream.records(from, to) == stream.records(from, middle) + stream.records(middle, to)

  if middle < to { records_split(stream, from, middle, to - 1) }
}

pub proof fn earlier_records_stay(stream: Stream, entry: [u8], is_saved: Bool, from: Int, to: Int) {
  require 0 <= from <= to <= stream.entries.size, entry.size <= Size.max_items()
  decreases to
  claim stream.plus(entry, is_saved).records(from, to) == stream.records(from, to)

  if from < to { earlier_records_stay(stream, entry, is_saved, from, to - 1) }
}

pub proof fn learning_carries_on(stream: Stream, from: Int, to: Int) {
  require 0 <= from <= to <= stream.entries.size
  decreases to
  claim model_after(stream.model_at(from), stream.entries[from..to]) == stream.model_at(to)

  if from < to { learning_carries_on(stream, from, to - 1) }
}

// Records with no save among them are just what recovery replays.
pub proof fn unsaved_records(stream: Stream, from: Int, to: Int) {
  require 0 <= from <= to <= stream.entries.size
  require every index in from..to { not stream.saves[index] }
  decreases to
  claim stream.records(from, to) == records_of(stream.model_at(from), stream.entries[from..to])

  if from < to {
    unsaved_records(stream, from, to - 1)
    learning_carries_on(stream, from, to - 1)
  }
}

// After some entries' records comes the next one's, perhaps behind a blank, and it decodes.
pub proof fn next_record_is_read(stream: Stream, from: Int, count: Int, found: [u8]) {
  require 0 <= from <= count < stream.entries.size

  spec records = stream.records(from, stream.entries.size)
  spec entry = stream.entries[count]
  spec model = stream.model_at(count)
  spec start = stream.records(from, count).size
  spec at = start + if records.get(start) == blank { 1 } else { 0 }
  claim at < records.size and records[at] == mark(entry)
  claim stream.records(from, count + 1).size == at + record_of(model, entry).size
  claim stream.model_at(count + 1) == model.after(entry)
  claim not has_no_code(records[at + 1..], model, Size.max_items())
  claim if starts_with_code(records[at + 1..], model, found) { found == entry }

  records_split(stream, from, count + 1, stream.entries.size)

  if starts_with_code(records[at + 1..], model, found) {
    codes_are_unique(records[at + 1..], model, found, entry)
  }
}
