// A cut can't damage what was already written, but age or a bad reader can.
import crc
import cutlog { Problem }
import cutlog/card { Card, SimulatedCard }
import ../demo/clinic

const slot_at = 6
const log_start = 861
const card_size = log_start + 472

fn card_bytes(limit: u16, entries: [List<u8>]) -> List<u8> {
  var card = SimulatedCard.new(card_size)
  with Card = edit card {
    var journal = cutlog.format(limit)
    for entry in entries { journal.append(entry) }
  }

  copy card.bytes
}

fn read_all(take bytes: List<u8>) -> List<List<u8>> {
  with Card = SimulatedCard.holding(bytes) { cutlog.open().entries() }
}

test "a flipped bit before the log is harmless or reported, and never looks like a new card" {
  entries = clinic.entries(8)
  var bytes = card_bytes(each(100, 150), entries)
  at = each(0..log_start)
  bytes[at] ^= u8(1) << (at % 8)
  found = read_all(bytes) catch Problem.not_a_log | Problem.damaged(_) { return }
  expect found == entries
}

// A mark is one byte, so about one damaged record in 255 passes for a good one.
test "a flipped bit in a record is nearly always reported, unless it's in the last one" {
  entries = clinic.entries(8)
  good = card_bytes(each(100, 1000), entries)
  last_record = with Card = SimulatedCard.holding(card_bytes(1000, entries[..7])) {
    card_size - 1 - cutlog.open().free_bytes()
  }

  var unreported = 0
  for bit in log_start * 8..last_record * 8 {
    var bytes = copy good
    bytes[bit / 8] ^= u8(1) << (bit % 8)
    _ = read_all(bytes) catch Problem.damaged(_) { continue }
    unreported += 1
  }

  expect unreported * 100 <= (last_record - log_start) * 8
}

test "damage says where it is, and the entries before it can still be read" {
  entries = clinic.entries(3)
  var bytes = card_bytes(0, entries)
  third = with Card = SimulatedCard.holding(card_bytes(0, entries[..2])) {
    card_size - cutlog.open().free_bytes()
  }

  bytes[third + 3] ^= 1
  var seen = List<List<u8>>()
  with Card = SimulatedCard.holding(bytes) {
    expect cutlog.open().each(entry => seen.push(copy entry)) fails Problem.damaged(third)
  }

  expect seen == entries[..2]
}

test "damage that passes for a good record is reported, if the saved model knows better" {
  good = card_bytes(0, [copy "fuel 40%".bytes])
  other = card_bytes(0, [copy "fuel 10%".bytes])
  expect read_all(good[..log_start] + other[log_start..]) fails Problem.damaged(log_start)
}

test "a card that was copied onto a smaller one is reported" {
  bytes = card_bytes(each(0, 1000), clinic.entries(8))
  expect read_all(bytes[..log_start + 48]) fails Problem.damaged(_)
}

// The checkpoint is given a good checksum, so that its numbers are believed as far as they can be.
test "no card can make it panic" (limit: u32, end: u8, count: u32, records: List<u8>) {
  // Random records seldom read to the end, so it also tries them behind an empty log's blank.
  is_empty = each(false, true)
  var bytes = card_bytes(0, [])[..log_start + Int(is_empty)] + records
  bytes.store_le32(slot_at, limit)
  bytes.store_le32(slot_at + 4, if is_empty { log_start } else { log_start - 1 + u32(end) })
  bytes.store_le32(slot_at + 8, count)
  bytes.store_le32(slot_at + 269, crc.crc32c(0, bytes[slot_at..slot_at + 269]))
  found = read_all(bytes) catch Problem.damaged(_) | Problem.card_too_small { return }
  expect found.size <= if is_empty { 0 } else { records.size / 2 }
}

test "a release stops at damage, and changes nothing" {
  entries = clinic.entries(4)
  var bytes = card_bytes(0, entries)
  third = with Card = SimulatedCard.holding(card_bytes(0, entries[..2])) {
    card_size - cutlog.open().free_bytes()
  }

  bytes[third + 3] ^= 1
  with Card = SimulatedCard.holding(bytes) {
    var journal = cutlog.open()
    expect journal.release(each(3, 4)) fails Problem.damaged(third)
    expect Card.bytes == bytes and journal.released_count == 0
    journal.release(2)
  }
}

test "a release doesn't save a model that was learned from a damaged record" {
  // The first entry saves the model, and the second is left to replay.
  good = card_bytes(7, [copy "fuel 40%".bytes, []])
  other = card_bytes(7, [copy "fuel 10%".bytes, []])
  bytes = good[..log_start] + other[log_start..log_start + 12] + good[log_start + 12..]
  with Card = SimulatedCard.holding(bytes) {
    var journal = cutlog.open(), seen = List<List<u8>>()
    expect journal.each(entry => seen.push(copy entry)) fails Problem.damaged(_)
    expect seen.first() == copy "fuel 10%".bytes
    expect journal.release(each(1, 2)) fails Problem.damaged(_)
    expect Card.bytes == bytes
  }
}

fn released_bytes(limit: u16, entries: [List<u8>], through: Int) -> List<u8> {
  with Card = SimulatedCard.holding(card_bytes(limit, entries)) {
    var journal = cutlog.open()
    journal.release(through)
    Card.read(0, card_size)
  }
}

test "after a release, a flipped bit before the log is still harmless or reported" {
  entries = clinic.entries(8)
  var bytes = released_bytes(100, entries, 2)
  at = each(0..log_start)
  bytes[at] ^= u8(1) << (at % 8)
  found = read_all(bytes) catch Problem.not_a_log | Problem.damaged(_) { return }
  expect found == entries[2..]
}

test "a copy on a larger card is read until there's been a release, and reported after that" {
  entries = clinic.entries(3)
  expect read_all(card_bytes(100, entries) + [0xff]) == entries
  expect read_all(released_bytes(100, entries, 1) + [0xff]) fails Problem.damaged(_)
}
