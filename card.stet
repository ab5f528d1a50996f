// The card that a log is kept on, and a simulated one whose power can be cut at any byte.

pub module

// What every byte of an erased card holds. A new card may also be all zeros.
pub const blank: u8 = 0xff

// A place on a card, or a number of bytes. The log saves these in 32 bits.
pub type Offset = Int where 0 <= it < 1 << 32

// A memory whose bytes can be rewritten one by one, like an EEPROM.
pub port Card {
  size() readonly -> Offset

  read(at: Offset, size: Offset) readonly -> List<u8> fails Fault
    guarded claim if succeeds { result.size == size }

  // Returns only once the bytes would survive a cut. A write that fails may leave anything in the
  // bytes that it was given, but mustn't change any others. A worn-out byte may go unreported, so
  // long as `read` then gives what the card really holds, and not a cached copy.
  write(at: Offset, bytes: [u8]) keeps fails Fault
}

// `not_kept` has the first byte of a write that didn't read back as it was written.
pub type Fault = power_cut | not_kept(Offset) | other(Text)

pub Fault is Shown {
  fn text(self) -> Text {
    match self {
      :power_cut => "the card lost power"
      :not_kept(at) => "the card didn't keep what was written to byte {at}"
      :other(reason) => "the card failed: {reason}"
    }
  }
}

// A worn-out byte doesn't make its write fail, so each write that a change needs is read back.
internal fn write_and_check(at: Offset, bytes: [u8]) {
  proved require at + bytes.size < 1 << 32

  Card.write(at, bytes)
  kept = Card.read(at, bytes.size)
  if kept != bytes { fail Fault.not_kept(at + kept.common_prefix(bytes).size) }
}

pub type SimulatedCard {
  pub readonly bytes: List<u8>,
  pub readonly bytes_written: Size = 0,
  power: Power = :on,
} where bytes.size < 1 << 32

type Power = on | failing(Cut) | off
data Cut { bytes_left: Size, torn: u8? }

pub fn SimulatedCard.new(size: Offset) -> SimulatedCard {
  SimulatedCard { bytes: List.filled(size, blank) }
}

// Makes a card that already holds these bytes, such as those of another card.
pub fn SimulatedCard.holding(take bytes: List<u8>) -> SimulatedCard {
  require bytes.size < 1 << 32

  SimulatedCard { bytes }
}

// Lets this many more bytes be written, and cuts the power during the next one. That byte is left
// holding `torn`, or else as it was. Reads and writes then fail until the power is restored, which
// calling this again does too.
pub fn SimulatedCard.cut_power_after(edit self, bytes: Size, torn: u8? = none) {
  @power = :failing(Cut { bytes_left: bytes, torn })
}

// Turns the power back on, and calls off a cut that hasn't happened yet.
pub fn SimulatedCard.restore_power(edit self) { @power = :on }

pub SimulatedCard is Card {
  fn size(self) -> Offset { @bytes.size }

  fn read(self, at: Offset, size: Offset) -> List<u8> {
    if at + size > @bytes.size { panic("a read went past the end of the card") }
    if @power is :off { fail Fault.power_cut }
    copy @bytes[at..at + size]
  }

  fn write(edit self, at: Offset, bytes: [u8]) {
    if at + bytes.size > @bytes.size { panic("a write went past the end of the card") }
    match @power {
      :on => @store(at, bytes)
      :failing(Cut { bytes_left, torn }) if bytes_left >= bytes.size => {
        @store(at, bytes)
        @power = :failing(Cut { bytes_left: bytes_left - bytes.size, torn })
      }
      :failing(Cut { bytes_left, torn }) => {
        @store(at, bytes[..bytes_left])
        if torn is some(byte) { @bytes[at + bytes_left] = byte }
        @power = :off
        fail Fault.power_cut
      }
      :off => fail Fault.power_cut
    }
  }
}

fn SimulatedCard.store(edit self, at: Offset, bytes: [u8]) {
  require at + bytes.size <= @bytes.size

  @bytes[at..at + bytes.size].copy_from(bytes)
  @bytes_written = Size.of(@bytes_written + bytes.size) else panic("too many bytes to count")
}
