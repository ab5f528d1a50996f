// A saved model, with all else that recovery needs to carry on from that point of the log. On the
// card it's three numbers of 32 bits, the model's counts, and a CRC-32C of those.
import crc
import ../card { Offset }
import ./model { Model, symbol_count }

pub const max_count = (1 << 32) - 1

// A number of entries, or the number of one.
pub type Count = Int where 0 <= it <= max_count

pub data Checkpoint { replay_limit: Offset, end_address: Offset, entry_count: Count, model: Model }

const replay_limit_at = 0
const end_address_at = 4
const entry_count_at = 8
const counts_at = 12
const checksum_at = counts_at + symbol_count
pub const size = checksum_at + 4

// A checkpoint for proofs, whose numbers may be of any size.
pub spec data Point { replay_limit: Int, end_address: Int, entry_count: Int, model: Model }

pub spec fn Checkpoint.point(self) -> Point {
  Point {
    replay_limit: @replay_limit,
    end_address: @end_address,
    entry_count: @entry_count,
    model: @model,
  }
}

// Whether these bytes are the checkpoint, as it's kept on the card.
pub spec fn holds(bytes: [u8], point: Point) -> Bool {
  opaque

  claim if result { is_intact(bytes) }

  is_intact(bytes)
    and bytes.load_le32(replay_limit_at) == point.replay_limit
    and bytes.load_le32(end_address_at) == point.end_address
    and bytes.load_le32(entry_count_at) == point.entry_count
    and bytes[counts_at..checksum_at] == point.model.counts
}

pub spec fn is_intact(bytes: [u8]) -> Bool {
  opaque

  claim if result { bytes.size == size }

  bytes.size == size and bytes.load_le32(checksum_at) == crc.crc32c_of(0, bytes[..checksum_at])
}

pub proof fn holds_only_one(bytes: [u8], first: Point, second: Point) {
  require holds(bytes, first), holds(bytes, second)

  about holds(bytes, first), holds(bytes, second)
  claim first == second
}

pub proof fn is_held_in_one_way(first: [u8], second: [u8], point: Point) {
  require holds(first, point), holds(second, point)
  claim first == second
}

pub fn encode(saved: Checkpoint) -> [u8; size] {
  claim holds(result, saved.point())

  var bytes = [u8(0); size]
  bytes.store_le32(replay_limit_at, u32(saved.replay_limit))
  bytes.store_le32(end_address_at, u32(saved.end_address))
  bytes.store_le32(entry_count_at, u32(saved.entry_count))
  bytes[counts_at..checksum_at].copy_from(saved.model.counts)
  bytes.store_le32(checksum_at, crc.crc32c(0, bytes[..checksum_at]))
  bytes
}

// Returns none if the bytes are damaged.
pub fn decode(bytes: [u8]) -> Checkpoint? {
  require bytes.size == size
  claim if result is some(saved) { holds(bytes, saved.point()) } else { not is_intact(bytes) }

  if bytes.load_le32(checksum_at) != crc.crc32c(0, bytes[..checksum_at]) { return none }
  var model = Model {}
  model.counts[..].copy_from(bytes[counts_at..checksum_at])
  Checkpoint {
    replay_limit: bytes.load_le32(replay_limit_at),
    end_address: bytes.load_le32(end_address_at),
    entry_count: bytes.load_le32(entry_count_at),
    model,
  }
}
