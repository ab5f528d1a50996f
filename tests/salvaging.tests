// Gets the entries in front of the damage from a card that won't open.
import cutlog { Numbered, Problem }
import cutlog/card { Card, Fault, SimulatedCard }
import ../demo/clinic
import ./helpers/bytes { flip }
import ./helpers/faulty_cards { Spoiler }
import ./helpers/logs { five, new_log, the_five }
import ./helpers/older_card { older_card }
import ./helpers/places {
  first_slot_at, fourth_of_five, left_root_at, log_start, older_log_start, second_of_five,
  third_of_five, third_slot_at,
}
import ./helpers/reading { Stop, numbered, open_and_read, salvaged }

with Card = SimulatedCard.new(4096)

test "the kept entries before a damaged one can be had, though the log won't open" {
  var journal = the_five()
  released_count = each(0, 2)
  journal.release(released_count)
  expect salvaged() == (numbered(released_count + 1, five[released_count..]), none)

  flip(fourth_of_five + 1)
  expect cutlog.open() fails Problem.damaged(fourth_of_five)
  expect salvaged() == (numbered(released_count + 1, five[released_count..3]), some(fourth_of_five))
}

test "a flipped bit in the newest of 100 entries leaves the other 99" {
  entries = clinic.entries(100)
  _ = new_log(512, entries)
  newest = 3127
  flip(newest + 13)
  expect cutlog.open() fails Problem.damaged(newest)
  expect salvaged() == (numbered(1, entries[..99]), some(newest))
}

test "of two damaged records, it stops at the earlier" {
  // The third entry saves the model, so opening only sees the later damage.
  _ = the_five(12)
  fourth = fourth_of_five + 1
  for at in [second_of_five, fourth] { flip(at + 1) }
  expect cutlog.open() fails Problem.damaged(fourth)
  expect salvaged() == (numbered(1, five[..1]), some(second_of_five))
}

test "damage to the saved model or the root gives nothing, and says where it is" {
  _ = the_five()
  at = each(first_slot_at, left_root_at)
  flip(at + 3)
  expect salvaged() == (numbered(1, []), some(at))
}

test "the entries before a damaged one can be had, if the log opens but can't be read" {
  _ = the_five(0)
  third = third_of_five + 3  // Each of the three saved the model.
  flip(third + 2)
  expect cutlog.open().entry_count == 5
  expect salvaged() == (numbered(1, five[..2]), some(third))
}

test "damage to the model that a release saved gives no entry and no bookmark" {
  var journal = the_five(0)
  journal.release(2)
  flip(third_slot_at + 20)
  journal = cutlog.open()
  expect journal.entry_count == 5 and journal.released_count == 2
  expect journal.oldest_bookmark() fails Problem.damaged(third_slot_at)
  expect salvaged() == (numbered(1, []), some(third_slot_at))
}

test "a visitor's own failure comes before the damage that follows" {
  _ = the_five()
  flip(fourth_of_five + 1)
  var numbers = List<Int>()
  expect cutlog.salvage((number, _) => {
    numbers.push(number)
    if number == 3 { fail Stop {} }
  }) fails Stop {}

  expect numbers == [1, 2, 3]
}

test "a card that has no log says why, as it does when it's opened" {
  expect salvaged() fails Problem.not_formatted
  Card.write(0, "PK")
  expect salvaged() fails Problem.not_a_log
}

test "an older card is salvaged too" {
  with Card = older_card(600, 512, five) {
    expect salvaged() == (numbered(1, five), none)
    fourth = fourth_of_five - log_start + older_log_start
    flip(fourth + 1)
    expect salvaged() == (numbered(1, five[..3]), some(fourth))
  }
}

// The ring is so small that most logs go round it.
const ring_size = 80

type Few = Int where 0 <= it <= 8
type Limit = Int where 0 <= it <= 80
type Bits = u8 where it != 0

// Appends runs of one byte, and releases the oldest to make room. Returns the kept entries, and how
// many bytes had been taken before each of them and after the last.
fn log_runs(limit: Limit, runs: [(Few, u8)]) -> (List<Numbered>, List<Int>) {
  var journal = cutlog.format(limit), taken: List<Int> = [0]
  entries = runs.map(((size, byte)) => List.filled(size, byte))
  for count, entry in entries {
    while journal.free_bytes() < 25 { journal.release(journal.released_count + 1) }
    free = journal.free_bytes()
    journal.append(entry)
    taken.push(taken[count] + free - journal.free_bytes())
  }

  released_count = journal.released_count
  (numbered(released_count + 1, entries[released_count..]), taken[released_count..])
}

test "whichever byte of the records is damaged, all the entries before it can be had" (
  limit: Limit,
  runs: List<(Few, u8)>,
  bits: Bits,
) {
  with Card = SimulatedCard.new(log_start + ring_size) {
    (kept, taken) = log_runs(limit, runs)
    for place in taken[0]..=taken[kept.size] {
      flip(log_start + place % ring_size, bits)
      (found, damage) = salvaged()
      count = taken[1..].count(end => end <= place)
      expect found.first_items(count) == kept[..count]

      // It only misses damage that opening and reading miss too.
      with Card = SimulatedCard.holding(Card.bytes) {
        if damage is none {
          expect open_and_read() == found.map(item => item.entry)
        } else {
          expect open_and_read() fails Problem.damaged(_)
        }
      }

      flip(log_start + place % ring_size, bits)
    }
  }
}

test "on a sound card, even just after a cut, it's the same as opening and reading" (
  limit: Limit,
  runs: List<(Few, u8)>,
  junk: u8,
) {
  with Card = SimulatedCard.new(log_start + ring_size) {
    _ = log_runs(limit, runs)
    var journal = cutlog.open()
    with Card = Spoiler { writes_left: each(0..=5), junk } {
      journal.append("a") catch Fault.power_cut | Problem.full {}
    }

    (found, damage) = salvaged()
    expect damage is none and found == cutlog.open().entries_from(journal.released_count + 1)
  }
}
