// A clinic keeps its log on a card of 4 KiB, through one blackout after another.
import cutlog { Journal, Problem }
import random
import cutlog/card { Card, Fault, SimulatedCard }
import ./clinic

const card_size = 4096
const replay_limit = 512

// This is what the clinic's device does whenever the power comes on.
fn start_up() -> Journal {
  cutlog.open() catch Problem.not_formatted { cutlog.format(replay_limit) }
}

fn log_the_rest(entries: [List<u8>]) {
  var journal = start_up()
  Console.print(
    "power on: {journal.entry_count} entries, and {journal.replay.text_bytes} bytes were replayed"
  )

  // The count says whether the entry that was being written got in, so none is logged twice.
  for entry in entries[journal.entry_count..] { journal.append(entry) }
}

fn report(entries: [List<u8>]) {
  journal = cutlog.open()
  found = journal.entries()
  if found != entries { panic("the log doesn't match what was written") }

  Console.print("\nAll {found.size} entries read back exactly. The last three are:")
  for entry in found.last_items(3) { Console.print("  {entry.utf8_lossy()}") }
  text_size = found.sum(entry => entry.size)
  used = card_size - cutlog.min_card_size - journal.free_bytes()
  Console.print("Their {text_size} bytes take {used} on the card.")
}

fn main() {
  entries = clinic.entries(125)
  var card = SimulatedCard.new(card_size), blackouts = random.new(7)
  loop {
    card.cut_power_after(blackouts.below(1500), torn: u8(blackouts.below(256)))
    with Card = edit card { log_the_rest(entries) } catch Fault.power_cut {
      Console.print("  blackout!")
      continue
    }

    break
  }

  with Card = edit card { report(entries) }
}
