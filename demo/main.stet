// A clinic keeps its log on a card of 4 KiB, through one blackout after another. Whenever the
// card is full, its entries are collected and released.
import cutlog { Journal, Problem }
import random
import cutlog/card { Card, Fault, SimulatedCard }
import ./clinic
import ./collector { Collector }

const card_size = 4096
const replay_limit = 512

// This is what the clinic's device does whenever the power comes on.
fn start_up() -> Journal {
  cutlog.open() catch Problem.not_formatted { cutlog.format(replay_limit) }
}

fn log_the_rest(entries: [List<u8>], edit collector: Collector) {
  var journal = start_up()
  Console.print(
    "power on: {journal.entry_count} entries, {journal.released_count} released, and "
      + "{journal.replay.text_bytes} bytes were replayed"
  )

  // The count says whether the entry that was being written got in, so none is logged twice.
  for entry in entries[journal.entry_count..] {
    journal.append(entry) catch Problem.full {
      collector.collect(edit journal)
      journal.append(entry)
    }
  }
}

fn report(entries: [List<u8>], collected: [List<u8>]) {
  journal = cutlog.open()
  kept = journal.entries()
  if collected + kept != entries { panic("the log doesn't match what was written") }

  Console.print("\nAll {entries.size} entries read back exactly. The last three are:")
  for entry in kept.last_items(3) { Console.print("  {entry.utf8_lossy()}") }
  text_size = kept.sum(entry => entry.size)
  used = card_size - cutlog.min_card_size - journal.free_bytes()
  Console.print("The card keeps {kept.size}, whose {text_size} bytes take {used}.")
}

fn main() {
  entries = clinic.entries(400)
  var card = SimulatedCard.new(card_size), blackouts = random.new(7), collector = Collector {}
  loop {
    card.cut_power_after(blackouts.below(4000), torn: u8(blackouts.below(256)))
    with Card = edit card { log_the_rest(entries, edit collector) } catch Fault.power_cut {
      Console.print("  blackout!")
      continue
    }

    break
  }

  with Card = edit card { report(entries, collector.entries) }
}
