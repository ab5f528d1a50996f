// Cuts the power as entries are appended and recovered, and checks the log against a plain list.
import cutlog { Journal, Problem }
import cutlog/card { Card, Fault, Offset, SimulatedCard }
import ../demo/clinic
import ./helpers/faulty_cards { Spoiler }
import ./helpers/logs { append_all, card_with_log, check_entry }
import ./helpers/places { checkpoint_size, header_size, root_size }
import ./helpers/plain_log { Call, PlainLog, after_call, after_cut, log_on_card }

const card_size = 1509

// Returns how many entries were acknowledged before the power went.
fn append_until_cut(entries: [List<u8>]) -> Size {
  var journal = cutlog.open()
  for acknowledged, entry in entries {
    journal.append(entry) catch Fault.power_cut { return acknowledged }
  }

  entries.size
}

// Opens the log, and checks how much that replayed, both by its own account and by what it read.
fn open_within(limit: Offset) -> Journal {
  reads_before = Card.read.calls.size
  journal = cutlog.open()
  expect journal.replay.card_bytes <= limit and journal.replay.text_bytes <= limit
  bytes_read = Card.read.calls[reads_before..].sum(call => call.args.size)
  expect bytes_read <= header_size + root_size + checkpoint_size + limit + 1
  journal
}

// After a cut, the log has the acknowledged entries, and perhaps the whole of the next. Adding the
// rest then gives the very card that it would have been with no cut.
fn check_cut(
  start: SimulatedCard,
  uncut: SimulatedCard,
  limit: Offset,
  entries: [List<u8>],
  cut_at: Size,
  torn: u8?,
) {
  var card = copy start
  card.cut_power_after(cut_at, torn)
  acknowledged = with Card = edit card { append_until_cut(entries) }
  expect acknowledged < entries.size
  card.restore_power()

  with Card = edit card {
    var journal = open_within(limit)
    count = journal.entry_count
    expect count == acknowledged or (count == acknowledged + 1 and torn is not none)
    expect journal.entries() == entries[..count]
    append_all(edit journal, entries[count..])
    expect cutlog.open().entries() == entries
  }

  // A torn selector keeps its odd value until the next save.
  expect card.bytes[header_size..] == uncut.bytes[header_size..]
}

test "a cut at any byte loses no acknowledged entry, and shows no half-written one" {
  set_time_limit(120s)
  limit = each(0, 90, 1000)
  torn: u8? = each(none, some(0x00), some(0xff), some(0x5a))
  entries = clinic.entries(if limit == 0 { 3 } else { 9 })
  (start, uncut) = (card_with_log(card_size, limit), card_with_log(card_size, limit, entries))
  check_cut(start, uncut, limit, entries, each(0..uncut.bytes_written - start.bytes_written), torn)
}

test "the byte that commits an entry may be torn to any value" {
  // With a limit of 0 that's the selector, which the first entry switches to the right root and the
  // second back to the left. With 1,000 it's a mark.
  limit = each(0, 1000)
  entries = clinic.entries(3)
  (start, uncut) = (card_with_log(card_size, limit), card_with_log(card_size, limit, entries))
  cut_at =
    card_with_log(card_size, limit, entries[..each(1, 2)]).bytes_written - start.bytes_written - 1
  check_cut(start, uncut, limit, entries, cut_at, u8(each(0..256)))
}

type Few = Int where 0 <= it <= 12

// The power comes on, the log is recovered, and entries are added until the power goes again.
data Session { entries: List<List<u8>>, writes: Few, junk: u8 }

test "cut after cut, even during recovery, it agrees with a plain list" (
  limit: u8,
  sessions: List<Session>,
) {
  var card = card_with_log(card_size, limit), kept = List<List<u8>>(), in_doubt: List<u8>? = none
  for session in sessions + [Session { entries: [], writes: 1, junk: 0 }] {
    with Card = edit card, Card = Spoiler { writes_left: session.writes, junk: session.junk } {
      var journal = open_within(limit) catch Fault.power_cut { continue }
      if in_doubt.take() is some(entry) and journal.entry_count > kept.size { kept.push(entry) }
      expect journal.entries() == kept

      for entry in session.entries {
        {
          journal.append(entry) catch Problem.full { continue }
        } catch Fault.power_cut {
          in_doubt = entry
          break
        }

        kept.push(entry)
      }
    }
  }
}

test "a second cut may fall where recovery clears a torn mark" {
  entries = clinic.entries(2)
  var torn_once = card_with_log(card_size, 1000)
  torn_once.cut_power_after(
    card_with_log(card_size, 1000, entries).bytes_written - torn_once.bytes_written - 1,
    0x5a,
  )
  with Card = edit torn_once { expect append_until_cut(entries) == 1 }

  var times_whole = 0
  for torn in 0..256 {
    var card = copy torn_once
    card.cut_power_after(0, u8(torn))
    with Card = edit card { expect cutlog.open() fails Fault.power_cut }
    card.restore_power()
    found = with Card = edit card { open_within(1000).entries() }
    if found == entries { times_whole += 1 } else { expect found == entries[..1] }
  }

  expect times_whole == 1
}

// These go round a card of 2,048 bytes several times.
fn thousand_checks() -> List<Call> {
  var calls = List<Call>()
  for number in 1..=1000 {
    calls.push(:append(check_entry(number)))
    if number >= 40 and number % 20 == 0 { calls.push(:release(number - 20)) }
  }

  calls
}

test "a cut at any byte of a long run leaves the log as it was before that call, or after it" {
  set_time_limit(120s)
  (limit, part) = (each(0, 512, 4_294_967_295), each(0..10))
  var card = card_with_log(2048, limit), log = PlainLog { limit }
  for index, call in thousand_checks() {
    (uncut, next) = (after_call(card, call), log.after(call))
    size = if index % 10 == part { uncut.bytes_written - card.bytes_written } else { 0 }
    for cut_at in 0..size {
      found = with Card = after_cut(card, call, cut_at, u8.wrap(index + cut_at)) { log_on_card() }
      expect found == log or (found == next and cut_at == size - 1)
    }

    (card, log) = (uncut, next)
  }
}
