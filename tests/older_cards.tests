// Cards from the version before releases can still be read, but not added to.
import codec
import cutlog { Numbered, Problem }
import cutlog/card { Card, SimulatedCard, blank }
import ../demo/clinic
import ./helpers/bytes { end_of, flip }
import ./helpers/logs { fuel }
import ./helpers/older_card { older_card }
import ./helpers/places { log_start, older_log_start, second_of_five }

fn one_and_two() -> SimulatedCard { older_card(600, 512, [copy "one".bytes, copy "two".bytes]) }

// Cards outlive programs, so these bytes mustn't change. The older version wrote them.
test "older_card gives the bytes that the older version wrote" {
  expect codec.hex(one_and_two().bytes)
    == "004355543100000200002802"
      + "00".repeat(263)
      + "42b1d230"
      + "ff".repeat(273)
      + "5b6efef8a91d82833518eb"
      + "ff".repeat(37)

  card = older_card(4096, 11, fuel)
  expect card.bytes[..6] == [0, 'C', 'U', 'T', '1', 0xff]
  expect codec.hex(card.bytes[279..291]) == "0b0000003c02000002000000"
  expect codec.hex(card.bytes[548..552]) == "9ca933b7"
  expect codec.hex(card.bytes[552..579]) == "70660ee13561b901bc555cff477a962c40be29621085314aa50fff"
}

test "an older card of 600 bytes is read, and refuses all that would change it" {
  with Card = one_and_two() {
    var journal = cutlog.open()
    expect journal.entry_count == 2 and journal.released_count == 0
    expect journal.entries() == [copy "one".bytes, copy "two".bytes]
    expect journal.entries_from(2) == [Numbered { number: 2, entry: copy "two".bytes }]
    expect journal.append("three") fails Problem.older_card
    expect journal.release(each(1, 0, 3)) fails Problem.older_card
    expect journal.set_replay_limit(each(512, 0, 4096)) fails Problem.older_card
    expect cutlog.format(512) fails Problem.card_too_small
    expect Card.bytes == one_and_two().bytes
  }
}

test "an older card gives its entries, however full it is and whichever slot is current" {
  entries = clinic.entries(each(0..20))
  roomy = older_card(4096, each(0, 100, 10_000), entries)
  used = with Card = copy roomy { end_of(cutlog.open()) + 1 }
  with Card = SimulatedCard.holding(roomy.bytes[..each(used, 4096)]) {
    expect cutlog.open().entries() == entries
  }
}

test "an older card is recovered from a cut that tore its last mark" {
  with Card = one_and_two() {
    second = second_of_five - log_start + older_log_start
    flip(second)
    expect cutlog.open().entries() == [copy "one".bytes]
    expect Card.bytes[second] == blank
  }
}
