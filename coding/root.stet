// A root says where the rest of a log is. The selector is one byte that a cut can leave at any
// value, so it can only choose between two things, and those are the roots. On the card, a root is
// three numbers of 32 bits, two slots' numbers, and a CRC-32C of those.
import crc
import ../card { Offset }
import ./checkpoint { Count }
import ./layout { Side, Slot, log_start, older_log_start, root_size, selector_at }
import ./ring { Ring }

pub data Root {
  side: Side,
  ring: Ring,
  released_count: Count = 0,
  saved: Slot,  // Recovery starts from this slot's checkpoint.
  base: Slot,   // Reading starts from this one's, if anything has been released.
}

const oldest_at = 0
const released_count_at = 4
const card_size_at = 8
const saved_at = 12
const base_at = 13
const checksum_at = 14

// The root of an empty log.
pub fn Root.new(card_size: Offset) -> Root {
  require card_size > log_start

  ring = Ring { start: log_start, oldest: log_start, card_size }
  Root { side: :left, ring, saved: :first, base: :first }
}

// An older card keeps no root, but this one would describe it.
pub fn Root.of_older_card(side: Side, card_size: Offset) -> Root {
  require card_size > older_log_start

  ring = Ring { start: older_log_start, oldest: older_log_start, card_size }
  slot: Slot = if side is :left { :first } else { :second }
  Root { side, ring, saved: slot, base: slot }
}

pub fn Root.is_of_older_card(self) -> Bool { @ring.start == older_log_start }

// The slot for the next checkpoint.
pub fn Root.spare(self) -> Slot {
  claim result != @saved and result != @base

  if @saved != :first and @base != :first { return :first }
  if @saved != :second and @base != :second { :second } else { :third }
}

// Whether a write only goes to the spare slot, the other side or the selector.
pub spec fn Root.can_spare(self, at: Int, size: Int) -> Bool {
  (at == @spare().at and size == checkpoint.size)
    or (at == @side.other().at and size == root_size)
    or (at == selector_at and size == 1)
}

// The next root, once the model has been saved in the spare slot.
pub fn Root.after_save(self) -> Root { Root { ..self, side: @side.other(), saved: @spare() } }

// The next root, once the spare slot has the checkpoint that's just after the entry `through`.
pub fn Root.after_release(self, through: Count, oldest: Offset, keeps_saved: Bool) -> Root {
  require @ring.start <= oldest < @ring.card_size

  Root {
    side: @side.other(),
    ring: Ring { ..@ring, oldest },
    released_count: through,
    saved: if keeps_saved { @saved } else { @spare() },
    base: @spare(),
  }
}

pub fn encode(root: Root) -> [u8; root_size] {
  var bytes = [u8(0); root_size]
  bytes.store_le32(oldest_at, u32(root.ring.oldest))
  bytes.store_le32(released_count_at, u32(root.released_count))
  bytes.store_le32(card_size_at, u32(root.ring.card_size))
  bytes[saved_at] = u8(Int(root.saved))
  bytes[base_at] = u8(Int(root.base))
  bytes.store_le32(checksum_at, crc.crc32c(0, bytes[..checksum_at]))
  bytes
}

// Returns none if the bytes are damaged, or don't suit a card of this size.
pub fn decode(bytes: [u8], side: Side, card_size: Offset) -> Root? {
  require bytes.size == root_size

  if bytes.load_le32(checksum_at) != crc.crc32c(0, bytes[..checksum_at]) { return none }
  (oldest, released_count) = (bytes.load_le32(oldest_at), bytes.load_le32(released_count_at))
  if not (log_start <= oldest < card_size) { return none }

  // After a release the records may go round the card's end, so a copy has to end where it did.
  if released_count > 0 and bytes.load_le32(card_size_at) != card_size { return none }
  Root {
    side,
    ring: Ring { start: log_start, oldest, card_size },
    released_count,
    saved: try Slot.all.get(bytes[saved_at]),
    base: try Slot.all.get(bytes[base_at]),
  }
}
