// Cards that go wrong in ways that SimulatedCard doesn't. Each goes over another card.
import cutlog/card { Card, Fault, Offset }

// This card is as bad as the port allows: a cut spoils every byte of the write that it falls in.
pub data Spoiler { writes_left: Size, junk: u8 }

pub Spoiler is Card {
  forward size, read

  fn write(edit self, at: Offset, bytes: [u8]) {
    if @writes_left == 0 {
      Card.write(at, List.filled_by(bytes.size, i => @junk *% u8.wrap(i + 1)))
      fail Fault.power_cut
    }

    @writes_left -= 1
    Card.write(at, bytes)
  }
}

// Writing leaves one byte as it was, and doesn't say so.
pub data Worn { at: Offset }

pub Worn is Card {
  forward size, read

  fn write(self, at: Offset, bytes: [u8]) {
    var kept = copy bytes
    if at <= @at < at + bytes.size { kept[@at - at] = Card.read(@at, 1)[0] }
    Card.write(at, kept)
  }
}

// The power goes just after a write, so that it can't be read back.
pub data Fading { writes_left: Size }

pub Fading is Card {
  forward size

  fn read(self, at: Offset, size: Offset) -> List<u8> {
    if @writes_left == 0 { fail Fault.power_cut }
    Card.read(at, size)
  }

  fn write(edit self, at: Offset, bytes: [u8]) {
    @writes_left -= 1
    Card.write(at, bytes)
  }
}
