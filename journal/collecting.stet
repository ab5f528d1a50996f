// Bookmarks, by which a collector reads on from where it was, and notices another log.
part of cutlog

// How far a collector has read. Numbers are used again after a format, or damage that drops
// entries, so it also has a checksum of what the log had learned by the end of that entry.
pub data Bookmark { number: Count, checksum: u32 }

// The bookmark before the first entry of any log.
pub fn Bookmark.new() -> Bookmark { Bookmark.after(0, Model {}) }

fn Bookmark.after(number: Count, model: Model) -> Bookmark {
  claim result.number == number and result.checksum == checksum_of(model)

  Bookmark { number, checksum: crc.crc32c(0, model.counts) }
}

spec fn checksum_of(model: Model) -> u32 {
  opaque

  crc.crc32c_of(0, model.counts)
}

// Whether the log has reached this bookmark's number, and had its checksum there.
internal spec fn Bookmark.is_in(self, history: History) -> Bool {
  @number <= history.entries().size and @checksum == checksum_of(history.stream.model_at(@number))
}

// An entry, and the bookmark that's just after it.
pub data Bookmarked { entry: List<u8>, bookmark: Bookmark }

// Returns the entries after the bookmark, each with its own. It fails with :other_log if this log
// wouldn't have given that bookmark, since its numbers then stand for other entries.
pub fn Journal.entries_after(self, bookmark: Bookmark) -> List<Bookmarked> fails Problem | Fault
    uses Card {
  claim never uses Card.write

  // A journal that has fallen behind would take a later bookmark of its own log for another's.
  @check_current()
  if bookmark.number < @released_count { fail Problem.released }
  if bookmark.number > @entry_count { fail Problem.other_log }
  @read_after(@reader(), bookmark)
}

fn Journal.read_after(self, take reader: Reader, bookmark: Bookmark) -> List<Bookmarked>
    fails Problem {
  proved require reader.size() == @end_place and reader.has_learned([])
  proved require @released_count <= bookmark.number <= @entry_count
  claim every history: History {
    if @is_for(history) and reader.has_read(history, 0) {
      if bookmark.is_in(history) {
        succeeds and is_rest_of(history, bookmark.number, result)
      } else {
        fails Problem.other_log
      }
    }
  } by {
    spec all = history.entries()
    stream.learning_carries_on(history.stream, @released_count, all.size)
    stream.learning_carries_on(history.stream, @released_count, bookmark.number)
  }

  var model = copy reader.model
  var seen = @read_all(reader)
  unseen = seen.split_off(bookmark.number - @released_count)
  spec base = model
  for at, entry in seen {
    invariant model == model_after(base, seen[..at])

    model.learn(entry)
  }

  if Bookmark.after(bookmark.number, model) != bookmark { fail Problem.other_log }
  with_bookmarks(bookmark.number, model, unseen)
}

// Whether these are all the entries after the first `count`, each with its own bookmark.
internal spec fn is_rest_of(history: History, count: Count, found: [Bookmarked]) -> Bool {
  count + found.size == history.entries().size and every at, item in found {
    item.entry == history.entries()[count + at]
      and item.bookmark.number == count + at + 1
      and item.bookmark.is_in(history)
  }
}

// The entries come after `count` others, which taught the model `learned`.
fn with_bookmarks(count: Count, learned: Model, take entries: List<List<u8>>) -> List<Bookmarked> {
  proved require count + entries.size <= max_count
  claim every history: History {
    if count <= history.entries().size
        and entries == history.entries()[count..]
        and learned == history.stream.model_at(count) {
      is_rest_of(history, count, result)
    }
  } by {
    prove every at in 0..entries.size {
      model_after(learned, entries[..at + 1]) == history.stream.model_at(count + at + 1)
    }
  }

  var found = List<Bookmarked>(), model = copy learned
  for at, entry in take entries {
    invariant found.size == at and model == model_after(learned, (old entries)[..at])
    invariant every index, item in found {
      item.entry == (old entries)[index]
        and item.bookmark.number == count + index + 1
        and item.bookmark.checksum == checksum_of(model_after(learned, (old entries)[..index + 1]))
    }

    model.learn(entry)
    found.push(Bookmarked { entry, bookmark: Bookmark.after(count + at + 1, model) })
  }

  found
}

// The bookmark just before the oldest kept entry, for a collector that has to start again.
pub fn Journal.oldest_bookmark(self) -> Bookmark fails Problem | Fault uses Card {
  claim never uses Card.write

  @check_current()
  Bookmark.after(@released_count, @base_model())
}
