// Gets the entries in front of the damage from a card that won't open.
import cutlog { Numbered, Problem }
import cutlog/card { Card, Offset, SimulatedCard }
import ../demo/clinic
import ./releasing { five, numbered, the_five }

with Card = SimulatedCard.new(4096)

// Returns the entries that can be had, and where the damage is.
fn salvaged() -> (List<Numbered>, Offset?) {
  var found = List<Numbered>(), damage: Offset? = none
  writes = Card.write.calls.size
  {
    journal = cutlog.open()
    journal.each_from(journal.released_count + 1, (number, entry) => {
      found.push(Numbered { number, entry })
    })
  } catch Problem.damaged(at) {
    damage = at
  }

  expect Card.write.calls.size == writes
  (found, damage)
}

fn flip(at: Offset, bits: u8 = 1) { Card.write(at, [Card.read(at, 1)[0] ^ bits]) }

test "the kept entries before a damaged one can be had, though the log won't open" {
  var journal = the_five()
  released_count = each(0, 2)
  journal.release(released_count)
  expect salvaged() == (numbered(released_count + 1, five[released_count..]), none)

  flip(879)
  expect cutlog.open() fails Problem.damaged(878)
  expect salvaged() == (numbered(released_count + 1, five[released_count..3]), some(878))
}

test "a flipped bit in the newest of 100 entries leaves the other 99" {
  entries = clinic.entries(100)
  var journal = cutlog.format(512)
  for entry in entries { journal.append(entry) }
  flip(3140)
  expect cutlog.open() fails Problem.damaged(3127)
  expect salvaged() == (numbered(1, entries[..99]), some(3127))
}
