// Wears out a byte of the card, and checks that nothing which needed it is acknowledged.
import cutlog
import cutlog/card { Card, Fault, Offset, SimulatedCard }
import ./releasing { five, the_five }

with Card = SimulatedCard.new(4096)

// Writing leaves one byte as it was, and doesn't say so.
pub data Worn { at: Offset }

pub Worn is Card {
  forward size, read

  fn write(self, at: Offset, bytes: [u8]) {
    var kept = copy bytes
    if at <= @at < at + bytes.size { kept[@at - at] = Card.read(@at, 1)[0] }
    Card.write(at, kept)
  }
}

test "an append fails if its mark or its code isn't kept, and says where" {
  var journal = the_five()
  at = each(888, 890)
  with Card = Worn { at } { expect journal.append("six") fails Fault.not_kept(at) }
  expect cutlog.open().entries() == five
}

test "a worn byte that an append doesn't need does no harm" {
  var journal = the_five()
  with Card = Worn { at: 4000 } { journal.append("six") }
  expect cutlog.open().entries() == five + [copy "six".bytes]
}

test "a release and a change of limit fail if the selector isn't kept" {
  var journal = the_five()
  with Card = Worn { at: 5 } {
    expect journal.release(2) fails Fault.not_kept(5)
    journal = cutlog.open()
    expect journal.set_replay_limit(4096) fails Fault.not_kept(5)
  }

  journal = cutlog.open()
  expect journal.entries() == five and journal.released_count == 0 and journal.replay_limit == 512
}

test "a format fails if the card's first byte isn't kept" {
  with Card = Worn { at: 0 } { expect cutlog.format(512) fails Fault.not_kept(0) }
}
