import codec
import ./card { SimulatedCard }
import ./demo/clinic
import ./tests/helpers/reading { Stop }

with Card = SimulatedCard.new(4096)

test "entries read back, and the log carries on when it's opened again" {
  var journal = format(256)
  journal.append("40 gloves")
  journal.append("")
  journal = open()
  journal.append([0, 255])
  expect journal.entries() == [copy "40 gloves".bytes, [], [0, 255]]
  expect open().entries() == journal.entries()
  expect open().entry_count == 3
}

// Cards outlive programs, so these bytes mustn't change. A separate writer worked them out.
test "the bytes on the card are the same as ever" {
  var journal = format(11)
  for entry in ["fuel 40%", "fuel 35%", "fuel 30%"] { journal.append(entry) }
  expect Card.bytes[..6] == [0, 'C', 'U', 'T', '2', 0xff]
  expect codec.hex(Card.bytes[279..291]) == "0b0000007103000002000000"
  expect codec.hex(Card.bytes[548..552]) == "d067440d"
  expect codec.hex(Card.bytes[825..843]) == "5d0300000000000000100000000000454c1d"
  expect codec.hex(Card.bytes[843..861]) == "5d0300000000000000100000010077ddee0e"
  expect codec.hex(Card.bytes[861..888]) == "70660ee13561b901bc555cff477a962c40be29621085314aa50fff"

  journal.release(1)
  expect Card.bytes[5] == 0
  expect codec.hex(Card.bytes[552..564]) == "0b0000006803000001000000"
  expect codec.hex(Card.bytes[821..825]) == "165990df"
  expect codec.hex(Card.bytes[825..843]) == "680300000100000000100000010275ab0cd3"
}

test "a problem says what it is, as text" {
  expect "{Problem.card_too_small}" == "a log needs a card of at least 862 bytes"
  expect "{Problem.other_log}" == "the log isn't the one that the bookmark came from"
  expect "{Problem.damaged(878)}" == "the card is damaged, in the part that starts at byte 878"
}

test "an entry that doesn't fit changes nothing, and a smaller one still fits" {
  var journal = format(256)
  journal.append("first")
  before = copy Card.bytes
  model = journal.model
  expect journal.append(List.filled(4096, u8(7))) fails Problem.full
  expect Card.bytes == before and journal.model == model
  journal.append("second")
  expect open().entries() == [copy "first".bytes, copy "second".bytes]
}

test "a card can be filled to its last byte" {
  with Card = SimulatedCard.new(min_card_size + 3) {
    var journal = format(256)
    expect journal.free_bytes() == 3
    journal.append("")
    expect journal.free_bytes() == 0
    expect journal.append("") fails Problem.full
    expect open().entries() == [[]]
  }
}

test "what's learned from earlier entries shrinks later ones" {
  var journal = format(256)
  entries = clinic.entries(100)
  for entry in entries[..50] { journal.append(entry) }
  free = journal.free_bytes()
  for entry in entries[50..] { journal.append(entry) }
  expect (free - journal.free_bytes()) * 100 < entries[50..].sum(entry => entry.size) * 66
}

test "the least familiar text takes no more than the README says, and nearly that much" {
  with Card = SimulatedCard.new(1_000_000) {
    var journal = format(0)
    journal.append(List.filled_by(255 * 255, i => u8(1 + i % 255)))
    (size, free) = (each(0, 1, 2, 3, 96, 100, 101), journal.free_bytes())
    journal.append(List.filled(size, u8(0)))
    (taken, most) = (free - journal.free_bytes(), (5 * size).ceil_div(2) + 5)
    expect most - 1 <= taken <= most
    if size == 100 { expect taken == 254 }
  }
}

test "the model is saved by the first entry that would pass the limit, and no sooner" {
  var journal = format(300)
  for entry in clinic.entries(100) {
    (replay, slot) = (journal.replay, journal.root.recovery_slot)
    journal.append(entry)
    expect (journal.root.recovery_slot != slot) == (replay.text_bytes + entry.size > 300)
  }
}

test "the limit counts bytes on the card too" {
  var journal = format(6)
  journal.append("")
  journal.append("")
  expect open().replay == Replay { card_bytes: 5, text_bytes: 0 }
  journal.append("")
  expect open().replay == Replay {}
  expect open().entries() == [[], [], []]
}

test "an entry that's longer than the limit is kept, and never replayed" {
  var journal = format(each(0, 16))
  entry = "generator ok. ".repeat(50).into_bytes()
  journal.append(entry)
  expect open().replay == Replay {}
  expect open().entries() == [entry]
}

test "recovery gets back the exact model" {
  var journal = format(each(0, 100, 1000, (1 << 32) - 1))
  for entry in clinic.entries(60) {
    journal.append(entry)
    recovered = open()
    expect recovered.model == journal.model and recovered.replay == journal.replay
    expect recovered.entry_count == journal.entry_count
  }
}

test "an entry that saves the model needs one more byte" {
  with Card = SimulatedCard.new(min_card_size + 3) {
    var journal = format(0)
    expect journal.append("") fails Problem.full
  }

  with Card = SimulatedCard.new(min_card_size + 4) {
    var journal = format(0)
    journal.append("")
    expect open().free_bytes() == 0 and open().entries() == [[]]
  }
}

test "each stops at its closure's first failure" {
  var journal = format(256), seen = 0
  for entry in ["a", "b", "c"] { journal.append(entry) }
  expect journal.each(_ => {
    seen += 1
    if seen == 2 { fail Stop {} }
  }) fails Stop {}

  expect seen == 2
}

test "each visits just the entries that were added, in order" (limit: u8, entries: List<List<u8>>) {
  var journal = format(limit), kept = List<List<u8>>(), seen = List<List<u8>>()
  for entry in entries {
    journal.append(entry) catch Problem.full { continue }
    kept.push(entry)
  }

  journal.each(entry => seen.push(copy entry))
  expect seen == kept
}
