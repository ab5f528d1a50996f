// The part of a card that holds the records. They go round it, so one may start at the card's end
// and finish at the ring's start. A "place" counts bytes from the oldest record, and an "address"
// counts them from the start of the card.
import ../card { Card, Offset, write_and_check }

pub data Ring { start: Offset, oldest: Offset, card_size: Offset } where start <= oldest < card_size

pub fn Ring.size(self) -> Offset { @card_size - @start }

pub fn Ring.address(self, place: Offset) -> Offset {
  require place < @size()
  claim result == @address_of(place)

  if place < @card_size - @oldest { @oldest + place } else { @oldest + place - @size() }
}

// The same for proofs, whose places may be of any size.
pub spec fn Ring.address_of(self, place: Int) -> Int {
  if @oldest + place < @card_size { @oldest + place } else { @oldest + place - @size() }
}

// Returns none if the address is outside the ring.
pub fn Ring.place_of(self, address: Offset) -> Offset? {
  if not (@start <= address < @card_size) { return none }
  if address >= @oldest { address - @oldest } else { address + @size() - @oldest }
}

// Whether these addresses are all in the ring, at this place or later ones.
pub spec fn Ring.is_past(self, place: Int, at: Offset, size: Int) -> Bool {
  @place_of(at) is some(first)
    and place <= first
    and first + size <= @size()
    and at + size <= @card_size
}

// The ring's bytes on this card, in the order of their places.
pub spec fn Ring.on(self, card: [u8]) -> [u8] {
  opaque

  require card.size == @card_size
  claim result.size == @size()
  claim every place in 0..@size() { result[place] == card[@address_of(place)] }

  card[@oldest..] + card[@start..@oldest]
}

// What `read` gives on this card.
pub spec fn Ring.part_on(self, card: [u8], place: Int, size: Int) -> [u8] {
  require card.size == @card_size and 0 <= place < @size() and 0 <= size <= @size() - place
  claim result == @on(card)[place..place + size]

  at = @address_of(place)
  room = @card_size - at
  if size <= room {
    card[at..at + size]
  } else {
    card[at..at + room] + card[@start..@start + size - room]
  }
}

pub fn Ring.read(self, place: Offset, size: Offset) -> List<u8> {
  require place < @size() and size <= @size() - place
  claim if succeeds { result.size == size }

  at = @address(place)
  room = @card_size - at
  if size <= room {
    Card.read(at, size)
  } else {
    Card.read(at, room) + Card.read(@start, size - room)
  }
}

pub fn Ring.write(self, place: Offset, bytes: [u8]) {
  require place < @size() and bytes.size <= @size() - place

  at = @address(place)
  room = @card_size - at
  if bytes.size <= room {
    write_and_check(at, bytes)
  } else {
    write_and_check(at, bytes[..room])
    write_and_check(@start, bytes[room..])
  }
}
