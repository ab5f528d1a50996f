// Times a log of a million entries, which is far more than a very small card would hold.
import cutlog
import cutlog/card { Card, SimulatedCard }
import ../demo/clinic

const card_size = 1 << 25

fn main() {
  entries = clinic.entries(1_000_000)
  text_size = entries.sum(entry => entry.size)
  with Card = SimulatedCard.new(card_size) {
    var journal = cutlog.format(4096), start = Clock.monotonic()
    for entry in entries { journal.append(entry) }
    used = card_size - journal.free_bytes()
    Console.print("append: {text_size} bytes into {used}, in {Clock.monotonic() - start}")

    start = Clock.monotonic()
    journal = cutlog.open()
    Console.print("open: replayed {journal.replay.text_bytes} bytes in {Clock.monotonic() - start}")

    start = Clock.monotonic()
    var count = 0
    journal.each(entry => {
      if entry != entries[count] { panic("entry {count} is wrong") }
      count += 1
    })

    Console.print("read: {count} entries in {Clock.monotonic() - start}")
  }

  // Each quarter should take as long as the first, however much has been released.
  with Card = SimulatedCard.new(4096) {
    var journal = cutlog.format(512)
    for quarter in entries.chunks(entries.size / 4) {
      start = Clock.monotonic()
      for entry in quarter {
        journal.append(entry)
        if journal.entry_count % 50 == 0 { journal.release(journal.entry_count - 20) }
      }

      Console.print("4 KiB card: on to entry {journal.entry_count} in {Clock.monotonic() - start}")
    }
  }
}
