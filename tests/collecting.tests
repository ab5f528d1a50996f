// Collects as the README shows, from logs that are and aren't the one that was last read.
import cutlog { Problem }
import cutlog/card { Card, Fault, SimulatedCard }
import ../demo/collector { Collector }
import ./releasing { five, the_five }
import ./spoiler { Spoiler }

with Card = SimulatedCard.new(4096)

fn collect(edit collector: Collector) {
  var journal = cutlog.open()
  collector.collect(edit journal)
}

// The power goes once the collector has stored the entries, and before it can release them.
fn collect_until_cut(edit collector: Collector) {
  with Card = Spoiler { writes_left: 0, junk: 0 } {
    collect(edit collector) catch Fault.power_cut {}
  }
}

fn append_new(count: Size) -> List<List<u8>> {
  entries = List.filled_by(count, i => "new {i + 1}".into_bytes())
  var journal = cutlog.open()
  for entry in entries { journal.append(entry) }
  entries
}

fn expect_refusal(edit collector: Collector) {
  (bytes, before) = (copy Card.bytes, copy collector)
  expect collect(edit collector) fails Problem(_)
  expect Card.bytes == bytes and collector == before
}

test "a collector that has missed a format is refused" {
  _ = the_five()
  var collector = Collector {}
  collect(edit collector)
  expect collector.entries == five and cutlog.open().released_count == 5

  _ = cutlog.format(512)
  entries = append_new(each(7, 0, 3, 5))
  expect_refusal(edit collector)
  expect cutlog.open().entries() == entries
}

test "a collector is refused once damage has dropped its entries, and others have their numbers" {
  _ = the_five()
  var collector = Collector {}
  collect_until_cut(edit collector)
  expect collector.entries == five

  Card.write(868, [Card.bytes[868] ^ 0x10])
  entries = append_new(6)
  expect_refusal(edit collector)
  expect cutlog.open().entries() == five[..1] + entries
}
