// The collector that the README shows. The demo and the tests both use it.
import cutlog { Bookmark, Journal }

// This stands for the collector's own store, which has to outlast a cut.
pub data Collector { entries: List<List<u8>> = [], bookmark: Bookmark = Bookmark.new() }

pub fn Collector.collect(edit self, edit journal: Journal) {
  for found in journal.entries_after(@bookmark) {
    // A real store has to save both of these, or neither.
    @entries.push(found.entry)
    @bookmark = found.bookmark
  }

  journal.release(@bookmark.number)
}

// The next `collect` then gets all the entries that the log keeps.
pub fn Collector.start_again(edit self, journal: Journal) { @bookmark = journal.oldest_bookmark() }
