// Releases entries, and checks what's kept, how much room there is, and what's refused.
import cutlog { Problem }
import cutlog/card { Card, SimulatedCard }
import ./helpers/logs {
  Filling, append_and_measure, card_with_log, check_entry, fill_card, five, the_five,
}
import ./helpers/plain_log { PlainLog, check_all_or_nothing }
import ./helpers/reading { numbered, read_from }

with Card = SimulatedCard.new(4096)

test "released entries are still counted, but no longer read" {
  var journal = the_five(each(512, 0, 9))
  journal.release(2)
  if each(false, true) { journal = cutlog.open() }
  expect journal.entry_count == 5 and journal.released_count == 2
  expect journal.entries() == five[2..]
  expect read_from(journal, 3) == numbered(3, five[2..])
  expect read_from(journal, 4) == numbered(4, five[3..])
  expect read_from(journal, 6) == []
  for first in [1, 2] { expect read_from(journal, first) fails Problem.released }
  for first in [0, 7, -1, Int.max_value()] {
    expect read_from(journal, first) fails Problem.no_such_entry
  }
}

test "releasing again, or past the newest entry, writes nothing" {
  var journal = the_five()
  journal.release(2)
  written = Card.bytes_written
  for through in [2, 1, 0, -1] { journal.release(through) }
  expect journal.release(each(6, Int.max_value())) fails Problem.no_such_entry
  expect Card.bytes_written == written and journal.released_count == 2
}

test "releasing everything gives back all the room" {
  free = cutlog.format(512).free_bytes()
  var journal = the_five()
  journal.release(2)
  journal.release(5)
  expect journal.entries() == [] and journal.entry_count == 5
  expect journal.free_bytes() == free and free >= 3196
  journal.append("six")
  expect cutlog.open().entries() == [copy "six".bytes]
  expect read_from(journal, 6) == numbered(6, [copy "six".bytes])
}

test "a completely full card can release, and gets back just what those entries took" {
  with Card = SimulatedCard.new(2048) {
    var journal = cutlog.format(512)
    Filling { entries, sizes } = fill_card(edit journal)
    free = journal.free_bytes()
    journal.release(10)
    expect journal.free_bytes() - free == sizes[..10].sum()
    journal.append("generator ok")
    expect read_from(cutlog.open(), 11) == numbered(11, entries[10..] + [copy "generator ok".bytes])
  }
}

test "a cut in a release leaves all of its entries released or none, for good" {
  set_time_limit(120s)
  before = PlainLog { limit: 512, kept: five }
  after = PlainLog { limit: 512, released_count: 2, kept: five[2..] }
  check_all_or_nothing(card_with_log(4096, 512, five), :release(2), before, after)
}

test "a small card keeps logging, and each entry takes what it would on an endless one" {
  set_time_limit(120s)
  limit = each(0, 512, 4_294_967_295)
  endless = with Card = SimulatedCard.new(1_000_000) {
    var journal = cutlog.format(limit)
    List.filled_by(10_000, i => append_and_measure(edit journal, check_entry(i + 1)))
  }

  with Card = SimulatedCard.new(2048) {
    var journal = cutlog.format(limit)
    for number in 1..=10_000 {
      expect (append_and_measure(edit journal, check_entry(number)) - endless[number - 1]).abs()
        <= 1
      if number >= 40 and number % 20 == 0 { journal.release(number - 20) }
    }

    if each(false, true) { journal = cutlog.open() }
    expect journal.entry_count == 10_000 and journal.released_count == 9980
    expect journal.entries() == List.filled_by(20, i => check_entry(9981 + i))
  }
}
