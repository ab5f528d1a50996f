// Finds and damages a log's bytes on the test's card.
import crc
import cutlog { Journal }
import cutlog/card { Card, Offset }
import ./places { checksum_size }

// The address of the blank that ends a log which has released nothing. The next record starts
// there, or one byte later if its entry saves the model.
pub fn end_of(journal: Journal) -> Offset { Card.size() - 1 - journal.free_bytes() }

// Flips the bits that are set in the mask.
pub fn flip(at: Offset, mask: u8 = 1) { Card.write(at, [Card.read(at, 1)[0] ^ mask]) }

// Changes a number in a checkpoint or a root, and mends the checksum so that it's believed.
pub fn forge(at: Offset, size: Offset, field: Offset, number: u32) {
  var bytes = Card.read(at, size - checksum_size)
  bytes.store_le32(field, number)
  Card.write(at, bytes + crc.crc32c(0, bytes).le_bytes())
}
