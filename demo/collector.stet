// The collector that the README shows. The demo and the tests both use it.
import cutlog { Journal }

// This stands for the collector's own store, which has to outlast a cut.
pub data Collector { entries: List<List<u8>> = [] }

pub fn Collector.collect(edit self, edit journal: Journal) {
  journal.each_from(@entries.size + 1, (_, entry) => @entries.push(copy entry))
  journal.release(@entries.size)
}
