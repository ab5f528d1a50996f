// Goes through a log's records from the oldest that's kept, learning from each entry as the writer
// did.
import ../card { Offset, blank }
import ../proofs/terms/history { History }
import ../proofs/terms/recent { model_after }
import ../proofs/terms/stream
import ./model { Model }
import ./record

pub type Reader {
  records: List<u8>,
  pub readonly base: ProofOnly<Model>,  // This is the model that it started with.
  // Where the next record starts, or the one that couldn't be read.
  pub readonly at: Offset = 0,
  pub readonly entry: List<u8> = [],
  pub readonly entry_count: Offset = 0,
  pub readonly model: Model,
} where entry_count <= at <= records.size < 1 << 32

pub spec fn Reader.has_learned(self, entries: [List<u8>]) -> Bool {
  @entry_count == entries.size and @model == model_after(@base, entries)
}

// Whether it has read this many of the history's kept entries, from the history's own records.
pub spec fn Reader.has_read(self, history: History, count: Int) -> Bool {
  opaque

  claim if result {
    0 <= count <= history.kept().size
      and @base == history.log().base
      and @has_learned(history.kept()[..count])
      and @at == history.size_of(history.released_count(), history.released_count() + count)
      and @model == history.stream.model_at(history.released_count() + count)
  }

  0 <= count <= history.kept().size
    and @base == history.log().base
    and @records == history.log().records()
    and @at == history.size_of(history.released_count(), history.released_count() + count)
    and @model == history.stream.model_at(history.released_count() + count)
    and @has_learned(history.kept()[..count])
}

pub fn Reader.new(model: Model, take records: List<u8>) -> Reader {
  require records.size < 1 << 32
  claim result.size() == records.size and result.base == model and result.has_learned([])
  claim every history: History {
    if model == history.log().base and records == history.log().records() {
      result.has_read(history, 0)
    }
  }

  Reader { records, base: proof_only(model), model }
}

pub type Step = entry | end | no_record

// Reads the next record into `entry`.
pub fn Reader.next(edit self) -> Step {
  claim if result is :entry { @bytes_left() < (old self).bytes_left() }
  claim @base == old @base and @size() == (old self).size()
  claim @entry_count == old @entry_count + if result is :entry { 1 } else { 0 }
  claim @model == if result is :entry { (old @model).after(@entry) } else { old @model }
  claim every history: History {
    every count in 0..=history.kept().size {
      if (old self).has_read(history, count) {
        if count == history.kept().size {
          result is :end
        } else {
          result is :entry and @entry == history.kept()[count] and @has_read(history, count + 1)
        }
      }
    }
  } by {
    spec from = history.released_count()
    if count < history.kept().size {
      stream.next_record_is_read(history.stream, from, from + count, @entry)
    }
  }

  if @at == @records.size { return :end }
  if @records[@at] == blank { @at += 1 }  // This entry was added by saving the model.
  found =
    record.decode(@model, @records[@at..], Size.max_items(), edit @entry) else return :no_record
  if not found.has_right_mark { return :no_record }
  @model.learn(@entry)
  @at += found.size
  @entry_count += 1
  :entry
}

pub spec fn Reader.size(self) -> Size { @records.size }
pub fn Reader.bytes_left(self) -> Size { @records.size - @at }
