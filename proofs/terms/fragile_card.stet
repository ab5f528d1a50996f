// The card that the rules in proved.stet are proved on. It's as bad as the port allows.
import ../../card { Card, Fault, Offset }

// The power lasts for `writes_left` more writes. It then goes during the next, which leaves `junk`
// in its place, and that may be any bytes. A card that `has_power` can be read. One that `is_worn`
// says nothing if that write left the wrong bytes, and returns as if it had kept it.
pub data FragileCard {
  bytes: List<u8>,
  has_power: Bool,
  writes_left: Size,
  junk: List<u8>,
  is_worn: Bool = false,
} where bytes.size < 1 << 32

pub FragileCard is Card {
  fn size(self) -> Offset { @bytes.size }

  fn read(self, at: Offset, size: Offset) -> List<u8> {
    if not @has_power { fail Fault.power_cut }
    copy @bytes[at..at + size]
  }

  fn write(edit self, at: Offset, bytes: [u8]) {
    if @writes_left == 0 {
      if @junk.size >= bytes.size { @bytes[at..at + bytes.size].copy_from(@junk[..bytes.size]) }
      if @is_worn and @bytes[at..at + bytes.size] != bytes { return }
      fail Fault.power_cut
    }

    @writes_left -= 1
    @bytes[at..at + bytes.size].copy_from(bytes)
  }
}
