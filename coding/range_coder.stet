// A range coder for one entry at a time. Each symbol narrows an interval to its share, and an
// entry's code is the start of a number inside the last interval. The coder works on a window of 64
// bits of that number, and moves the window on by 32 bits at a time.
//
// A code means the same whatever bytes follow it, and the decoder can tell where it ends. So codes
// can be written end to end with no lengths, and appending one never changes an earlier one.
import ../proofs/lemmas/decoding { ending_is_read, past_all_symbols, symbol_is_read }
import ../proofs/lemmas/encoding {
  carry_stops_inside, ending_completes, ending_of_span, is_ending_of, plus_one, word_extends,
}
import ../proofs/lemmas/unique_codes { is_in, offset_in, starts_with_code, word }
import ../proofs/terms/plain_coder { Span, code_of, part_fits, share_fits, span_after }
import ./model { Model, Shares, Symbol, end_of_entry }

// The window moves on when the interval is narrower than this.
pub const min_range: u64 = 1 << 32

// Appends the entry's code to the output.
pub fn encode(shares: Shares, entry: [u8], edit output: List<u8>) {
  claim output == old output + code_of(shares.model, entry)

  var interval = Interval {
    span: proof_only(span_after(shares.model, [])),
    before: proof_only(output),
  }

  for at, byte in entry {
    invariant interval.span == span_after(shares.model, entry[..at])

    // The output so far and the window stand for that span, and nothing before them has changed.
    invariant interval.before == old output and interval.follows_span(output)

    interval.narrow(shares, byte, edit output)
  }

  interval.narrow(shares, end_of_entry, edit output)
  interval.seal(edit output)
}

// The carry is the bit above low, which is owed to the bytes that have left the window. The
// interval only shrinks, so there can't be a second one before the window moves.
type Interval {
  low: u64 = 0,
  range: u64 = u64.max_value(),
  has_carry: Bool = false,
  span: ProofOnly<Span>,
  before: ProofOnly<List<u8>>,  // This is what the output held before the code.
}

// The code so far, the carry and the window together are the span's low end.
spec fn Interval.follows_span(self, output: [u8]) -> Bool {
  output.size == @before.size + @span.moved
    and output[..@before.size] == @before
    and @span.fits()
    and @span.range == @range
    and @span.low == (big_endian(output[@before.size..]) << 64) + @low_with_carry()
    and @low_with_carry() + @range <= 2 << 64
}

spec fn Interval.low_with_carry(self) -> Int {
  @low + if @has_carry { 1 << 64 } else { 0 }
}

inline fn Interval.narrow(edit self, shares: Shares, symbol: Symbol, edit output: List<u8>) {
  proved require @follows_span(output)
  claim @follows_span(output) and @before == old @before
  claim @span == (old @span).part(shares.model, symbol)

  spec part = @span.part(shares.model, symbol)
  proof {
    share_fits(shares.model, @range, symbol)
    part_fits(shares.model, @span, symbol)
  }

  unit = shares.unit_of(@range)
  @raise(unit * shares.start(symbol))
  @range = unit * shares.weight(symbol)
  if @range < min_range {
    if @has_carry { carry(edit output, proof_only(@before.size)) }
    proof word_extends(output, @before.size, u32(@low >> 32))
    output.put_be32(u32(@low >> 32))
    (@low, @range, @has_carry) = (@low <<% 32, @range << 32, false)
  }

  @span = proof_only(part)
}

inline fn Interval.seal(edit self, edit output: List<u8>) {
  proved require @follows_span(output)
  claim output == old @before + (old @span).code()

  ending = shortest_ending(@low, @range)
  proof ending_of_span(@span, @low, ending)
  @raise(ending.gap)
  if @has_carry { carry(edit output, proof_only(@before.size)) }
  proof ending_completes(@span, output[@before.size..], @low, ending.size)
  output.extend(@low.be_bytes()[..ending.size])
}

inline fn Interval.raise(edit self, amount: u64) {
  proved require @low_with_carry() + amount < 2 << 64
  claim @low_with_carry() == (old self).low_with_carry() + amount

  @low = @low +% amount
  @has_carry = @has_carry | (@low < amount)
}

// Adds one to the code so far. The code is a fraction below one, so this stops inside it.
fn carry(edit output: List<u8>, start: ProofOnly<Int>) {
  proved require 0 <= start <= output.size
  proved require big_endian(output[start..]) + 1 < pow256(output.size - start)
  claim output.size == old output.size and output[..start] == (old output)[..start]
  claim big_endian(output[start..]) == big_endian((old output)[start..]) + 1

  proof carry_stops_inside(output, start)
  for at in reverse 0..output.size {
    invariant plus_one(old output) == plus_one(output[..at]) + output[at..]

    output[at] +%= 1
    if output[at] != 0 { return }
  }
}

// An ending is the first `size` bytes of low + gap.
pub data Ending { size: Int, gap: u64 } where 1 <= size <= 5

// An ending leaves the rest of the window to whatever is written next, so it stands for a whole
// aligned block of numbers. This finds the largest block that lies inside the interval.
fn shortest_ending(low: u64, range: u64) -> Ending {
  require range >= min_range
  claim is_ending_of(low, range, result)
  claim is_ending(low, range, result.size, Int(low) + result.gap)
  claim every size in 0..result.size {
    every gap: u64 { not is_ending(low, range, size, Int(low) + gap) }
  }

  for size in 1..5 {
    width = u64(1) << (64 - 8 * size)
    gap = gap_to_block(low, width)
    if gap + width <= range { return Ending { size, gap } }
  }

  Ending { size: 5, gap: gap_to_block(low, 1 << 24) }
}

// Whether the first `size` bytes of this number say all of it, and keep it inside the interval
// whatever bytes follow them.
spec fn is_ending(low: Int, range: Int, size: Int, number: Int) -> Bool {
  0 <= size <= 8
    and number % (1 << (64 - 8 * size)) == 0
    and low <= number
    and number + (1 << (64 - 8 * size)) <= low + range
}

// Returns how far it is from low up to a multiple of width, which is a power of two.
fn gap_to_block(low: u64, width: u64) -> u64 {
  require width >= 1

  (u64(0) -% low) & (width - 1)
}

// Whether the input starts with the code of no entry of up to this size.
pub spec fn has_no_code(input: [u8], model: Model, max_size: Int) -> Bool {
  opaque

  every entry: List<u8> {
    entry.size > max_size or not starts_with_code(input, model, entry)
  }
}

// Replaces `entry` with the one whose code starts the input, and returns the size of that code.
// Returns none if there's no whole code there, or its entry has more than max_size bytes.
pub simd fn decode(shares: Shares, input: [u8], max_size: Size, edit entry: List<u8>) -> Size? {
  claim entry.size <= max_size
  claim if result is some(size) { 1 <= size <= input.size }
  claim if result is some(size) {
    starts_with_code(input, shares.model, entry) and size == code_of(shares.model, entry).size
  }

  claim if result is none { has_no_code(input, shares.model, max_size) }

  entry.clear()

  // The offset is how far the input's number is above the interval's low end.
  var at: Size = 0, offset = window_at(input, 0), range = u64.max_value()
  loop {
    spec span = span_after(shares.model, entry)

    invariant at == span.moved and range == span.range and offset == offset_in(input, span)

    // The input's number is in the span of the bytes that have been read, so no others would do.
    invariant entry.is_empty() or is_in(input, span)
    decreases max_size - entry.size

    unit = shares.unit_of(range)
    proof past_all_symbols(input, shares.model, entry, max_size)
    symbol = try shares.owner(offset / unit)
    proof symbol_is_read(input, shares.model, entry, symbol, max_size)
    offset -= unit * shares.start(symbol)
    range = unit * shares.weight(symbol)
    if range < min_range {
      at += 4
      if at >= input.size { return none }
      offset = (offset << 32) | (window_at(input, at) & 0xffff_ffff)
      range <<= 32
    }

    spec part = span.part(shares.model, symbol)
    prove at == part.moved and range == part.range and offset == offset_in(input, part)
    if symbol == end_of_entry { break }
    if entry.size == max_size { return none }
    entry.push(u8(symbol))
  }

  // Only the encoder's own ending will do, or the start of a longer code could pass for this one.
  window = window_at(input, at)
  low = window -% offset
  ending = shortest_ending(low, range)
  proof ending_is_read(input, shares.model, entry, window, offset, ending)
  if (window ^ (low +% ending.gap)) >> (64 - 8 * ending.size) != 0 { return none }
  if at + ending.size <= input.size { at + ending.size } else { none }
}

// Reads eight bytes. Any that are past the input can't be part of a whole code, so zeros will do.
inline fn window_at(input: [u8], at: Size) -> u64 {
  require at <= input.size
  claim result == (word(input, at) << 32) + word(input, at + 4)

  input.be64(at) else input[at..].load_le64_padded().swap_bytes()
}
