// Wears out a byte of the card, and checks that nothing which needed it is acknowledged.
import cutlog { Problem }
import cutlog/card { Card, Fault, SimulatedCard }
import ./helpers/bytes { end_of }
import ./helpers/faulty_cards { Fading, Worn }
import ./helpers/logs { card_of_all, five, six, the_five }
import ./helpers/places { end_of_five, formatted_at, log_start, selector_at }

with Card = SimulatedCard.new(4096)

test "an append fails if its mark or its code isn't kept, and says where" {
  var journal = the_five()
  at = end_of_five + each(0, 2)
  with Card = Worn { at } { expect journal.append("six") fails Fault.not_kept(at) }
  expect cutlog.open().entries() == five
}

test "a worn byte that an append doesn't need does no harm" {
  var journal = the_five()
  with Card = Worn { at: 4000 } { journal.append("six") }
  expect cutlog.open().entries() == six
}

test "a release and a change of limit fail if the selector isn't kept" {
  var journal = the_five()
  with Card = Worn { at: selector_at } {
    expect journal.release(2) fails Fault.not_kept(selector_at)
    journal = cutlog.open()
    expect journal.set_replay_limit(4096) fails Fault.not_kept(selector_at)
  }

  journal = cutlog.open()
  expect journal.entries() == five and journal.released_count == 0 and journal.replay_limit == 512
}

test "a format fails if the card's first byte isn't kept" {
  with Card = Worn { at: formatted_at } {
    expect cutlog.format(512) fails Fault.not_kept(formatted_at)
  }
}

test "a card of zeros isn't formatted if its first byte or the log's blank isn't kept" {
  at = each(formatted_at, log_start)
  with Card = card_of_all(0), Card = Worn { at } {
    expect cutlog.format(512) fails Fault.not_kept(at)
    expect cutlog.open() fails Problem.not_formatted
  }
}

type Change = append | append_and_save | release | raise_limit | lower_limit | format

fn make_change(change: Change) {
  var journal = cutlog.open()
  match change {
    :append => journal.append("six")
    :append_and_save => journal.append("one two three four")
    :release => journal.release(5)
    :raise_limit => journal.set_replay_limit(4096)
    :lower_limit => journal.set_replay_limit(0)
    :format => _ = cutlog.format(512)
  }
}

test "whichever byte is worn, a call does all that it would have, or names that byte" {
  // The ring is so small that the next record goes round its end.
  var start = SimulatedCard.new(cutlog.min_card_size + 30)
  with Card = edit start {
    var journal = the_five(16)
    journal.release(4)
  }

  change = each(Change.all)
  var sound = copy start
  with Card = edit sound { make_change(change) }
  for at in 0..start.bytes.size {
    with Card = copy start {
      // A format changes the first byte, and then changes it back.
      if sound.bytes[at] == start.bytes[at] and (change, at) != (:format, formatted_at) {
        with Card = Worn { at } { make_change(change) }
        expect Card.bytes == sound.bytes
        continue
      }

      with Card = Worn { at } { expect make_change(change) fails Fault.not_kept(at) }
      if change is :format and at != formatted_at {
        expect cutlog.open() fails Problem.not_formatted
      } else {
        journal = cutlog.open()
        expect journal.entries() == five[4..] and journal.replay_limit == 16
      }
    }
  }
}

test "a journal carries on after a write that wasn't kept" {
  var journal = the_five(each(0, 512))
  at = end_of(journal) + 1
  with Card = Worn { at } { expect journal.append("six") fails Fault.not_kept(at) }
  journal.append("seven")
  expect cutlog.open().entries() == five + [copy "seven".bytes]
}

test "a write that can't be read back isn't acknowledged, and is like any other cut" {
  var journal = the_five(0)
  writes_left = each(1..=4)
  with Card = Fading { writes_left } { expect journal.append("six") fails Fault.power_cut }
  expect cutlog.open().entries() == if writes_left == 4 { six } else { five }
}
