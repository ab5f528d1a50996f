// The proofs take this card as given, so these check that it's what its comment says.
with Card = FragileCard { bytes: [0, 0, 0, 0], has_power: true, writes_left: 1, junk: [7, 8, 9] }

test "it keeps what's written, until a cut spoils the whole of one write" {
  Card.write(0, [1, 2])
  expect Card.write(1, [3, 4]) fails :power_cut
  expect Card.read(0, Card.size()) == [1, 7, 8, 0]
}

test "a worn one spoils that write, and doesn't say so" {
  Card.is_worn = true
  Card.write(0, [1, 2])
  Card.write(1, [3, 4])
  expect Card.read(0, Card.size()) == [1, 7, 8, 0]
}

test "it can't be read without power" {
  with Card = FragileCard { bytes: [0], has_power: false, writes_left: 0, junk: [] } {
    expect Card.read(0, 1) fails :power_cut
  }
}
