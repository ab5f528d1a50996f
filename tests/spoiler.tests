import cutlog/card { Card, Fault, Offset }

// This card is as bad as the port allows: a cut spoils every byte of the write that it falls in.
pub data Spoiler { writes_left: Size, junk: u8 }

pub Spoiler is Card {
  forward size, read

  fn write(edit self, at: Offset, bytes: [u8]) {
    if @writes_left == 0 {
      Card.write(at, List.filled_by(bytes.size, i => @junk *% u8.wrap(i + 1)))
      fail Fault.power_cut
    }

    @writes_left -= 1
    Card.write(at, bytes)
  }
}
