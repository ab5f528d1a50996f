// The part of a card that holds the records. They go round it, so one may start at the card's end
// and finish at the ring's start. A "place" counts bytes from the oldest record, and an "address"
// counts them from the start of the card.
import ../card { Card, Offset }

pub data Ring { start: Offset, oldest: Offset, card_size: Offset } where start <= oldest < card_size

pub fn Ring.size(self) -> Offset { @card_size - @start }

pub fn Ring.address(self, place: Offset) -> Offset {
  require place < @size()

  if place < @card_size - @oldest { @oldest + place } else { @oldest + place - @size() }
}

// Returns none if the address is outside the ring.
pub fn Ring.place_of(self, address: Offset) -> Offset? {
  if not (@start <= address < @card_size) { return none }
  if address >= @oldest { address - @oldest } else { address + @size() - @oldest }
}

// Whether these addresses are all in the ring, at this place or later ones.
pub spec fn Ring.is_past(self, place: Int, at: Offset, size: Int) -> Bool {
  @place_of(at) is some(first)
    and place <= first
    and first + size <= @size()
    and at + size <= @card_size
}

pub fn Ring.read(self, place: Offset, size: Offset) -> List<u8> {
  require place < @size() and size <= @size() - place
  claim if succeeds { result.size == size }

  at = @address(place)
  room = @card_size - at
  if size <= room {
    Card.read(at, size)
  } else {
    Card.read(at, room) + Card.read(@start, size - room)
  }
}

pub fn Ring.write(self, place: Offset, bytes: [u8]) {
  require place < @size() and bytes.size <= @size() - place

  at = @address(place)
  room = @card_size - at
  if bytes.size <= room {
    Card.write(at, bytes)
  } else {
    Card.write(at, bytes[..room])
    Card.write(@start, bytes[room..])
  }
}
