// Changes the replay limit of a log in use, and checks what stays, what's saved and what's refused.
import cutlog { Journal, Replay }
import cutlog/card { Card, Fault, SimulatedCard }
import ./helpers/logs { card_with_log, fill_card, five, six, the_five }
import ./helpers/places { save_size }
import ./helpers/plain_log { PlainLog, after_call, check_all_or_nothing }
import ./helpers/reading { numbered, read_from }

with Card = SimulatedCard.new(4096)

const free_after_five = 3207
const replay_of_five = Replay { card_bytes: 27, text_bytes: 19 }

// A test that uses this runs twice: with the journal that made the change, and with a new one.
fn maybe_open_again(edit journal: Journal) {
  if each(false, true) { journal = cutlog.open() }
}

test "a new limit changes nothing else, and setting it again writes nothing" {
  var journal = the_five()
  journal.set_replay_limit(4096)
  maybe_open_again(edit journal)
  expect journal.replay_limit == 4096 and journal.entry_count == 5 and journal.released_count == 0
  expect journal.free_bytes() == free_after_five and journal.replay == replay_of_five
  expect read_from(journal, 1) == numbered(1, five)

  writes = Card.write.calls.size
  journal.set_replay_limit(4096)
  expect Card.write.calls.size == writes
}

test "the entries since the last save count toward a lower limit" {
  var journal = the_five()
  journal.set_replay_limit(30)
  maybe_open_again(edit journal)
  journal.append("six")
  expect journal.replay == Replay {} and journal.free_bytes() == free_after_five - 6
  journal = cutlog.open()
  expect journal.replay_limit == 30 and journal.entries() == six
}

test "after a higher limit, an append no longer saves the model" {
  var journal = the_five(0)
  expect journal.free_bytes() == free_after_five - 5
  journal.set_replay_limit(512)
  maybe_open_again(edit journal)
  written = Card.bytes_written
  journal.append("six")
  expect Card.bytes_written - written == 6 and journal.free_bytes() == free_after_five - 10
  expect journal.replay == Replay { card_bytes: 5, text_bytes: 3 }
  expect cutlog.open().entries() == six
}

test "a limit that the bytes on the card already pass saves the model, and takes no room" {
  var journal = the_five()
  limit = each(0, 18, 19, 26, 27)
  journal.set_replay_limit(limit)
  maybe_open_again(edit journal)
  expect journal.replay == if limit == 27 { replay_of_five } else { Replay {} }
  expect journal.replay_limit == limit and journal.free_bytes() == free_after_five
  expect journal.entries() == five
  journal.append("six")
  expect cutlog.open().entries() == six
}

test "so does a limit that only the text passes" {
  var journal = cutlog.format(512)
  entry = List.filled(50, u8('a'))
  for _ in 0..2 { journal.append(entry) }
  (replay, free) = (journal.replay, journal.free_bytes())
  expect replay.card_bytes < 99 and replay.text_bytes == 100

  limit = each(99, 100)
  journal.set_replay_limit(limit)
  maybe_open_again(edit journal)
  expect journal.replay == if limit == 100 { replay } else { Replay {} }
  expect journal.free_bytes() == free and journal.entries() == [entry, entry]
}

test "a completely full card can change its limit, which a release then keeps" {
  with Card = SimulatedCard.new(2048) {
    var journal = cutlog.format(512)
    entries = fill_card(edit journal).entries
    expect entries.size == 168 and journal.free_bytes() == 0
    limit = each(4_294_967_295, 0)
    journal.set_replay_limit(limit)
    maybe_open_again(edit journal)
    expect journal.free_bytes() == 0 and journal.entries() == entries

    journal.release(10)
    journal = cutlog.open()
    expect journal.replay_limit == limit and read_from(journal, 11) == numbered(11, entries[10..])
  }
}

test "releases before and after a change of limit stand, and so does the limit" {
  var journal = the_five(each(0, 12, 512))
  (earlier, later, limit) = (each(0..=5), each(0..=6), each(0, 15, 4096))
  journal.release(earlier)
  journal.set_replay_limit(limit)
  expect cutlog.open().released_count == earlier and cutlog.open().entries() == five[earlier..]

  journal.append("six")
  journal.release(later)
  expect cutlog.open().replay_limit == limit
  expect cutlog.open().entries() == six[max(earlier, later)..]
}

test "a cut in a change of limit leaves the old limit or the new, for good" {
  set_time_limit(120s)
  start = after_call(card_with_log(4096, 512, five), :release(2))

  // The three entries that are left pass a limit of 10, so that change saves the model.
  limit = each(4096, 10)
  before = PlainLog { limit: 512, released_count: 2, kept: five[2..] }
  check_all_or_nothing(start, :set_limit(limit), before, PlainLog { ..before, limit })
}

test "a higher limit doesn't bring back an entry whose save was cut" {
  var journal = the_five(0)

  // The record of "six" and the blank after it are six bytes.
  Card.cut_power_after(each(0..6 + save_size))
  expect journal.append("six") fails Fault.power_cut
  Card.restore_power()
  journal = cutlog.open()
  journal.set_replay_limit(512)
  expect cutlog.open().entries() == five
}
