test "a new card is blank, and keeps what's written" with Card = SimulatedCard.new(4) {
  Card.write(1, [7, 8])
  expect Card.read(0, Card.size()) == [blank, 7, 8, blank]
  expect Card.bytes_written == 2
}

test "a cut comes at the chosen byte, and may tear it" with Card = SimulatedCard.new(6) {
  torn: u8? = each(none, some(0x5a))
  Card.cut_power_after(3, torn)
  Card.write(0, [1, 2])
  expect Card.write(2, [3, 4, 5]) fails :power_cut
  expect Card.bytes == [1, 2, 3, torn else blank, blank, blank]
}

test "nothing works until the power is back" with Card = SimulatedCard.holding([1, 2]) {
  Card.cut_power_after(0)
  expect Card.write(0, [9]) fails :power_cut
  expect Card.write(1, [9]) fails :power_cut
  expect Card.read(0, 2) fails :power_cut
  Card.restore_power()
  expect Card.read(0, 2) == [1, 2]
}

test "a fault says what it is, as text" {
  expect "{Fault.not_kept(888)}" == "the card didn't keep what was written to byte 888"
}
