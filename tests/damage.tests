// A cut can't damage what was already written, but age or a bad reader can.
import cutlog { Problem }
import cutlog/card { Card, Offset, SimulatedCard, blank }
import ../demo/clinic
import ./helpers/bytes { end_of, flip, forge }
import ./helpers/logs { append_all, card_with_log, fuel, new_log }
import ./helpers/places {
  checkpoint_size, end_field, entry_count_field, first_slot_at, limit_field, log_start,
}
import ./helpers/reading { open_and_read }

const card_size = log_start + 472

with Card = SimulatedCard.new(card_size)

fn bytes_of_log(limit: Offset, entries: [List<u8>]) -> List<u8> {
  copy card_with_log(card_size, limit, entries).bytes
}

fn read_all(take bytes: List<u8>) -> List<List<u8>> {
  with Card = SimulatedCard.holding(bytes) { open_and_read() }
}

// Logs the entries with a limit of 0, damages the third one's record, and returns where it starts.
fn damage_third(entries: [List<u8>]) -> Offset {
  var journal = new_log(0, entries[..2])
  third = end_of(journal) + 1
  append_all(edit journal, entries[2..])
  flip(third + 3)
  third
}

test "a flipped bit before the log is harmless or reported, and never looks like a new card" {
  entries = clinic.entries(8)
  (limit, released_count) = each((100, 0), (150, 0), (100, 2))
  var journal = new_log(limit, entries)
  journal.release(released_count)
  at = each(0..log_start)
  flip(at, u8(1) << (at % 8))
  found = open_and_read() catch Problem.not_a_log | Problem.damaged(_) { return }
  expect found == entries[released_count..]
}

// A mark is one byte, so about one damaged record in 255 passes for a good one.
test "a flipped bit in a record is nearly always reported, unless it's in the last one" {
  entries = clinic.entries(8)
  good = card_with_log(card_size, each(100, 1000), entries)
  last_record = end_of(new_log(1000, entries[..7]))

  var unreported = 0
  for bit in log_start * 8..last_record * 8 {
    with Card = copy good {
      flip(bit / 8, u8(1) << (bit % 8))
      _ = open_and_read() catch Problem.damaged(_) { continue }
    }

    unreported += 1
  }

  expect unreported * 100 <= (last_record - log_start) * 8
}

test "damage says where it is, and the entries before it can still be read" {
  entries = clinic.entries(3)
  third = damage_third(entries)
  var seen = List<List<u8>>()
  expect cutlog.open().each(entry => seen.push(copy entry)) fails Problem.damaged(third)
  expect seen == entries[..2]
}

test "damage that passes for a good record is reported, if the saved model knows better" {
  good = bytes_of_log(0, [copy "fuel 40%".bytes])
  other = bytes_of_log(0, [copy "fuel 10%".bytes])
  expect read_all(good[..log_start] + other[log_start..]) fails Problem.damaged(log_start)
}

test "a card that was copied onto a smaller one is reported" {
  bytes = bytes_of_log(each(0, 1000), clinic.entries(8))
  expect read_all(bytes[..log_start + 48]) fails Problem.damaged(_)
}

// The checkpoint is given a good checksum, so that its numbers are believed as far as they can be.
test "no card can make it panic" (limit: u32, end: u8, count: u32, records: List<u8>) {
  // Random records seldom read to the end, so it also tries them behind an empty log's blank.
  is_empty = each(false, true)
  bytes = bytes_of_log(0, [])[..log_start + Int(is_empty)] + records
  with Card = SimulatedCard.holding(bytes) {
    end_address = if is_empty { log_start } else { log_start - 1 + u32(end) }
    forge(first_slot_at, checkpoint_size, limit_field, limit)
    forge(first_slot_at, checkpoint_size, end_field, end_address)
    forge(first_slot_at, checkpoint_size, entry_count_field, count)
    found = open_and_read() catch Problem.damaged(_) | Problem.card_too_small { return }
    expect found.size <= if is_empty { 0 } else { records.size / 2 }
  }
}

test "a release stops at damage, and changes nothing" {
  third = damage_third(clinic.entries(4))
  before = copy Card.bytes
  var journal = cutlog.open()
  expect journal.release(each(3, 4)) fails Problem.damaged(third)
  expect Card.bytes == before and journal.released_count == 0
  journal.release(2)
}

test "a release doesn't save a model that was learned from a damaged record" {
  // The first entry saves the model, and the second is left to replay.
  good = bytes_of_log(7, [copy "fuel 40%".bytes, []])
  other = bytes_of_log(7, [copy "fuel 10%".bytes, []])
  second = end_of(new_log(7, fuel[..1]))
  expect second == log_start + 12
  bytes = good[..log_start] + other[log_start..second] + good[second..]
  with Card = SimulatedCard.holding(bytes) {
    var journal = cutlog.open(), seen = List<List<u8>>()
    expect journal.each(entry => seen.push(copy entry)) fails Problem.damaged(_)
    expect seen.first() == copy "fuel 10%".bytes
    expect journal.release(each(1, 2)) fails Problem.damaged(_)
    expect Card.bytes == bytes
  }
}

test "a copy on a larger card is read until there's been a release, and reported after that" {
  entries = clinic.entries(3)
  var journal = new_log(100, entries)
  expect read_all(Card.bytes + [blank]) == entries
  journal.release(1)
  expect read_all(Card.bytes + [blank]) fails Problem.damaged(_)
}
