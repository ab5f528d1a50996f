import ../card { SimulatedCard, blank }

with Card = SimulatedCard.new(7)

test "bytes that pass the card's end carry on at the ring's start" {
  Ring { start: 2, oldest: 4, card_size: 7 }.write(1, [1, 2, 3, 4])
  expect Card.bytes == [blank, blank, 3, 4, blank, 1, 2]
}

test "what's written anywhere reads back, and nothing else changes" {
  ring = Ring { start: 2, oldest: each(2..7), card_size: 7 }
  place = each(0..5)
  bytes = List.filled_by(each(0..=5 - place), i => u8(i))
  ring.write(place, bytes)
  expect ring.read(place, bytes.size) == bytes
  expect ring.read(0, 5)
    == List.filled(place, blank) + bytes + List.filled(5 - place - bytes.size, blank)
  expect Card.bytes[..2] == [blank, blank]
}

test "each address in the ring has one place, and no other address has any" {
  ring = Ring { start: 2, oldest: each(2..7), card_size: 7 }
  for place in 0..5 { expect ring.place_of(ring.address(place)) == place }
  for address in [0, 1, 7] { expect ring.place_of(address) is none }
}
