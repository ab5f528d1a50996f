// Lemmas for the encoder: its carries, its window and its ending add up to the plain version's
// code.
import ../../coding/range_coder { Ending, min_range }
import ../terms/plain_coder { Span, block }

pub spec fn plus_one(bytes: [u8]) -> [u8] {
  claim result.size == bytes.size

  last = bytes.last() else return []
  rest = bytes[..bytes.size - 1]
  if last == 255 { plus_one(rest) + [0] } else { rest + [u8(last + 1)] }
}

pub proof fn carry_stops_inside(bytes: [u8], start: Int) {
  require 0 <= start <= bytes.size, big_endian(bytes[start..]) + 1 < pow256(bytes.size - start)
  decreases bytes.size
  claim plus_one(bytes)[..start] == bytes[..start]
  claim big_endian(plus_one(bytes)[start..]) == big_endian(bytes[start..]) + 1

  if start < bytes.size {
    spec rest = bytes[..bytes.size - 1]
    if bytes[bytes.size - 1] == 255 { carry_stops_inside(rest, start) }
  }
}

pub proof fn word_extends(output: [u8], start: Int, word: u32) {
  require 0 <= start <= output.size
  claim big_endian((output + big_endian_bytes(word, 4))[start..])
    == (big_endian(output[start..]) << 32) + word

  prove (output + big_endian_bytes(word, 4))[start..] == output[start..] + big_endian_bytes(word, 4)
}

// Whether this is the plain version's ending, for a span that's no more than a window.
pub spec fn is_ending_of(low: u64, range: u64, ending: Ending) -> Bool {
  require range >= min_range

  span = Span { low, range, moved: 0 }
  ending.size == span.ending_size()
    and low + ending.gap == span.first_block(ending.size) * block(ending.size)
}

// The bytes that have left the window make no difference to the ending.
pub proof fn ending_of_span(span: Span, low: u64, ending: Ending) {
  require low == span.low % (1 << 64), is_ending_of(low, u64(span.range), ending)
  claim ending.size == span.ending_size()
  claim span.low + ending.gap == span.first_block(ending.size) * block(ending.size)
  claim ending.gap + block(ending.size) <= span.range

  spec window = Span { low, range: span.range, moved: 0 }
  spec high = span.low / (1 << 64)
  prove span.first_block(1) == window.first_block(1) + (high << 8)
  prove span.first_block(2) == window.first_block(2) + (high << 16)
  prove span.first_block(3) == window.first_block(3) + (high << 24)
  prove span.first_block(4) == window.first_block(4) + (high << 32)
  prove span.first_block(5) == window.first_block(5) + (high << 40)
}

pub proof fn ending_completes(span: Span, code: [u8], window: u64, size: Int) {
  require code.size == span.moved, size == span.ending_size()
  require (big_endian(code) << 64) + window == span.first_block(size) * block(size)
  claim code + window.be_bytes()[..size] == span.code()

  spec ending = window.be_bytes()[..size]
  prove big_endian(ending) == window / block(size)

  big_endian_join(code, ending)
  prove big_endian(code + ending) == span.first_block(size)

  big_endian_order(code + ending, big_endian_bytes(span.first_block(size), span.moved + size))
}
