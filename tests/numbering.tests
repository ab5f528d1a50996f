// Takes a log up to its last number.
import cutlog { Problem }
import cutlog/card { Card, SimulatedCard }
import ./helpers/bytes { forge }
import ./helpers/logs { append_all, five, the_five }
import ./helpers/places {
  checkpoint_size, entry_count_field, first_slot_at, left_root_at, released_count_field, root_size,
}
import ./helpers/reading { numbered, read_from }

with Card = SimulatedCard.new(4096)

// Makes the empty log on the card look as if it had released this many entries.
fn skip_numbers(count: u32) {
  forge(first_slot_at, checkpoint_size, entry_count_field, count)
  forge(left_root_at, root_size, released_count_field, count)
}

test "numbers go up to 4,294,967,295, and then entries are refused as full" {
  _ = cutlog.format(each(0, 512))
  skip_numbers(4_294_967_290)
  var journal = cutlog.open()
  append_all(edit journal, five)
  expect journal.append("six") fails Problem.full

  journal = cutlog.open()
  expect journal.entry_count == 4_294_967_295 and journal.entries() == five
  expect read_from(journal, 4_294_967_295) == numbered(4_294_967_295, five[4..])
  expect read_from(journal, 4_294_967_296) == []
  journal.release(4_294_967_295)
  expect journal.append("six") fails Problem.full
  expect cutlog.open().released_count == 4_294_967_295
}

test "a card with more entries than numbers is damaged" {
  _ = the_five()
  skip_numbers(4_294_967_291)
  expect cutlog.open() fails Problem.damaged(_)
}
