// A record is an entry as it's kept on the card: a mark of one byte, and then the entry's code.
// The mark is a checksum of the entry, and is never blank. A blank in its place ends the log.
import crc
import ../card { blank }
import ../proofs/lemmas/unique_codes { starts_with_code }
import ../proofs/terms/plain_coder { code_of }
import ./model { Model }
import ./range_coder { has_no_code }

pub spec fn mark(entry: [u8]) -> u8 {
  opaque

  claim result != blank

  u8(crc.crc32c_of(0, entry) % 255)
}

pub spec fn record_of(model: Model, entry: [u8]) -> List<u8> {
  [mark(entry)] + code_of(model, entry)
}

// Replaces the output with the entry's record, and the blank that ends the log after it.
pub fn encode(model: Model, entry: [u8], edit output: List<u8>) {
  claim output.size >= 3 and output[output.size - 1] == blank
  claim output == record_of(model, entry) + [blank]

  output.clear()
  output.push(mark_of(entry))
  range_coder.encode(model.shares(), entry, edit output)
  output.push(blank)
}

pub data Record { size: Size, has_right_mark: Bool }

// Replaces `entry` with that of the record that starts the input. Returns none if there's no whole
// record there, or its entry has more than max_size bytes.
pub fn decode(model: Model, input: [u8], max_size: Size, edit entry: List<u8>) -> Record? {
  claim if result is some(found) { 2 <= found.size <= input.size and entry.size <= max_size }
  claim if result is some(found) {
    starts_with_code(input[1..], model, entry)
      and found.size == record_of(model, entry).size
      and found.has_right_mark == (input[0] == mark(entry))
  }

  claim if result is none { input.is_empty() or has_no_code(input[1..], model, max_size) }

  first = try input.first()
  code_size = try range_coder.decode(model.shares(), input[1..], max_size, edit entry)
  Record { size: 1 + code_size, has_right_mark: first == mark_of(entry) }
}

fn mark_of(entry: [u8]) -> u8 {
  claim result == mark(entry)

  u8(crc.crc32c(0, entry) % 255)
}
