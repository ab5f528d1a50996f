// A root says where the rest of a log is. The selector is one byte that a cut can leave at any
// value, so it can only choose between two things, and those are the roots. On the card, a root is
// three numbers of 32 bits, two slots' numbers, and a CRC-32C of those.
import crc
import ../card { Offset, blank }
import ./checkpoint { Count }
import ./layout {
  Side, Slot, formatted_at, log_start, older_log_start, older_signature, root_size, selector_at,
  signature, signature_at,
}
import ./ring { Ring }

pub data Root {
  side: Side,
  ring: Ring,
  released_count: Count = 0,
  recovery_slot: Slot,  // Recovery starts from this slot's checkpoint.
  base_slot: Slot,      // Reading starts from this one's, if anything has been released.
} where ring.start == log_start or ring.start == older_log_start

const oldest_at = 0
const released_count_at = 4
const card_size_at = 8
const recovery_slot_at = 12
const base_slot_at = 13
const checksum_at = 14

// The root of an empty log.
pub fn Root.new(card_size: Offset) -> Root {
  require card_size > log_start

  ring = Ring { start: log_start, oldest: log_start, card_size }
  Root { side: :left, ring, recovery_slot: :first, base_slot: :first }
}

// An older card keeps no root, but this one would describe it.
pub fn Root.of_older_card(side: Side, card_size: Offset) -> Root {
  require card_size > older_log_start

  ring = Ring { start: older_log_start, oldest: older_log_start, card_size }
  slot: Slot = if side is :left { :first } else { :second }
  Root { side, ring, recovery_slot: slot, base_slot: slot }
}

pub fn Root.is_of_older_card(self) -> Bool { @ring.start == older_log_start }

// The slot for the next checkpoint.
pub fn Root.spare(self) -> Slot {
  claim result != @recovery_slot and result != @base_slot

  if @recovery_slot != :first and @base_slot != :first { return :first }
  if @recovery_slot != :second and @base_slot != :second { :second } else { :third }
}

// Whether a write only goes to the spare slot, the other side or the selector.
pub spec fn Root.can_spare(self, at: Int, size: Int) -> Bool {
  (at == @spare().at and size == checkpoint.size)
    or (at == @side.other().at and size == root_size)
    or (at == selector_at and size == 1)
}

// The next root, once the model has been saved in the spare slot.
pub fn Root.after_save(self) -> Root {
  Root { ..self, side: @side.other(), recovery_slot: @spare() }
}

// The next root, once the spare slot has the checkpoint that's just after the entry `through`.
pub fn Root.after_release(self, through: Count, oldest: Offset, keeps_checkpoint: Bool) -> Root {
  require @ring.start <= oldest < @ring.card_size

  Root {
    side: @side.other(),
    ring: Ring { ..@ring, oldest },
    released_count: through,
    recovery_slot: if keeps_checkpoint { @recovery_slot } else { @spare() },
    base_slot: @spare(),
  }
}

// Whether this is the card's current root.
pub spec fn Root.is_on(self, card: [u8]) -> Bool {
  card.size == @ring.card_size
    and card[formatted_at] != blank
    and Side.selected_by(card[selector_at]) == @side
    and if @is_of_older_card() {
      card[signature_at..selector_at] == older_signature
        and self == Root.of_older_card(@side, @ring.card_size)
    } else {
      card[signature_at..selector_at] == signature
        and holds(card[@side.at..@side.at + root_size], self)
    }
}

// Whether these bytes are the root, as it's kept on the card.
pub spec fn holds(bytes: [u8], root: Root) -> Bool {
  opaque

  claim if result { bytes.size == root_size and not root.is_of_older_card() }

  bytes.size == root_size
    and bytes.load_le32(checksum_at) == crc.crc32c_of(0, bytes[..checksum_at])
    and not root.is_of_older_card()
    and bytes.load_le32(oldest_at) == root.ring.oldest
    and bytes.load_le32(released_count_at) == root.released_count
    and (root.released_count == 0 or bytes.load_le32(card_size_at) == root.ring.card_size)
    and bytes[recovery_slot_at] == Int(root.recovery_slot)
    and bytes[base_slot_at] == Int(root.base_slot)
}

pub proof fn holds_only_one(bytes: [u8], first: Root, second: Root) {
  require holds(bytes, first), holds(bytes, second)
  require first.side == second.side, first.ring.card_size == second.ring.card_size

  about holds(bytes, first), holds(bytes, second)
  claim first == second
}

pub fn encode(root: Root) -> [u8; root_size] {
  claim if not root.is_of_older_card() { holds(result, root) }

  var bytes = [u8(0); root_size]
  bytes.store_le32(oldest_at, u32(root.ring.oldest))
  bytes.store_le32(released_count_at, u32(root.released_count))
  bytes.store_le32(card_size_at, u32(root.ring.card_size))
  bytes[recovery_slot_at] = u8(Int(root.recovery_slot))
  bytes[base_slot_at] = u8(Int(root.base_slot))
  bytes.store_le32(checksum_at, crc.crc32c(0, bytes[..checksum_at]))
  bytes
}

// Returns none if the bytes are damaged, or don't suit a card of this size.
pub fn decode(bytes: [u8], side: Side, card_size: Offset) -> Root? {
  require bytes.size == root_size
  claim if result is some(root) {
    holds(bytes, root) and root.side == side and root.ring.card_size == card_size
  }

  claim if result is none {
    every root: Root { root.ring.card_size != card_size or not holds(bytes, root) }
  }

  if bytes.load_le32(checksum_at) != crc.crc32c(0, bytes[..checksum_at]) { return none }
  (oldest, released_count) = (bytes.load_le32(oldest_at), bytes.load_le32(released_count_at))
  if not (log_start <= oldest < card_size) { return none }

  // After a release the records may go round the card's end, so a copy has to end where it did.
  if released_count > 0 and bytes.load_le32(card_size_at) != card_size { return none }
  Root {
    side,
    ring: Ring { start: log_start, oldest, card_size },
    released_count,
    recovery_slot: try Slot.all.get(bytes[recovery_slot_at]),
    base_slot: try Slot.all.get(bytes[base_slot_at]),
  }
}
