// What an entry's code is, in whole numbers of any size, with no window and no carries. Only proofs
// use this. range_coder.stet is proved to write and read these codes.
import ../../coding/model { Model, Symbol, end_of_entry, shares_are_in_order, symbol_count }

// The numbers from low up to low + range, each of which has 8 + moved bytes.
pub spec data Span { low: Int, range: Int, moved: Int }
  where 0 <= low, 1 << 32 <= range < 1 << 64, 0 <= moved

// The part of a span that stands for a symbol. If that's too narrow, its numbers get 4 more bytes.
pub spec fn Span.part(self, model: Model, symbol: Symbol) -> Span {
  opaque

  unit = model.unit(@range)
  low = @low + unit * model.start(symbol)
  range = unit * model.weight(symbol)
  proof share_fits(model, @range, symbol)
  if range < 1 << 32 {
    Span { low: low << 32, range: range << 32, moved: @moved + 4 }
  } else {
    Span { low, range, moved: @moved }
  }
}

// The span of all the entries that start with these bytes.
pub spec fn span_after(model: Model, bytes: [u8]) -> Span {
  last = bytes.last() else return Span { low: 0, range: (1 << 64) - 1, moved: 0 }
  span_after(model, bytes[..bytes.size - 1]).part(model, last)
}

// The span of just this entry.
pub spec fn span_of(model: Model, entry: [u8]) -> Span {
  span_after(model, entry).part(model, end_of_entry)
}

// A code that goes `size` bytes into a span's last eight leaves this many numbers open.
pub spec fn block(size: Int) -> Int {
  match size {
    0 => 1 << 64
    1 => 1 << 56
    2 => 1 << 48
    3 => 1 << 40
    4 => 1 << 32
    else => 1 << 24
  }
}

// Which block of that size is the first to start inside the span.
pub spec fn Span.first_block(self, size: Int) -> Int {
  match size {
    0 => (@low + block(0) - 1) / block(0)
    1 => (@low + block(1) - 1) / block(1)
    2 => (@low + block(2) - 1) / block(2)
    3 => (@low + block(3) - 1) / block(3)
    4 => (@low + block(4) - 1) / block(4)
    else => (@low + block(5) - 1) / block(5)
  }
}

spec fn Span.has_block(self, size: Int) -> Bool {
  (@first_block(size) + 1) * block(size) <= @low + @range
}

pub spec fn Span.ending_size(self) -> Int {
  if @has_block(1) { return 1 }
  if @has_block(2) { return 2 }
  if @has_block(3) { return 3 }
  if @has_block(4) { 4 } else { 5 }
}

// The first of the largest blocks that lie inside the span.
pub spec fn Span.code(self) -> List<u8> {
  opaque

  claim result.size == @moved + @ending_size()

  big_endian_bytes(@first_block(@ending_size()), @moved + @ending_size())
}

pub spec fn code_of(model: Model, entry: [u8]) -> List<u8> {
  opaque

  claim result.size >= 1

  span_of(model, entry).code()
}

// Whether a number that starts with these bytes is inside the span, whatever bytes follow them.
spec fn Span.is_pinned_by(self, bytes: [u8]) -> Bool {
  open = pow256(@moved + 8 - bytes.size)
  bytes.size <= @moved + 8
    and @low <= big_endian(bytes) * open
    and (big_endian(bytes) + 1) * open <= @low + @range
}

// An entry's code stays inside its span whatever follows, and no shorter bytes would.
pub proof fn code_is_shortest(model: Model, entry: [u8], other: [u8]) {
  claim span_of(model, entry).is_pinned_by(code_of(model, entry))
  claim if span_of(model, entry).is_pinned_by(other) { other.size >= code_of(model, entry).size }

  spec span = span_of(model, entry)
  code_is_its_block(model, entry)
  prove every size in 0..=5 { pow256(8 - size) == block(size) }
  if other.size < span.moved { power_grows(8, span.moved + 8 - other.size) }
}

proof fn power_grows(low: Int, high: Int) {
  require low <= high
  claim pow256(low) <= pow256(high)
}

// The code has enough bytes for its block's number, and that block lies inside the span.
pub proof fn code_is_its_block(model: Model, entry: [u8]) {
  spec span = span_of(model, entry)
  spec size = span.ending_size()
  claim code_of(model, entry).size == span.moved + size
  claim big_endian(code_of(model, entry)) == span.first_block(size)
  claim span.low <= span.first_block(size) * block(size)
  claim (span.first_block(size) + 1) * block(size) <= span.low + span.range

  span_fits(model, entry)
  part_fits(model, span_after(model, entry), end_of_entry)
  prove span.first_block(size) < pow256(span.moved + size) by { unfold pow256 6 }
}

// A symbol's share of a range isn't empty, and lies inside it.
pub proof fn share_fits(model: Model, range: Int, symbol: Symbol) {
  require range >= 1 << 32

  spec unit = model.unit(range)
  claim unit * model.start(symbol) >= 0 and unit * model.weight(symbol) >= 1
  claim unit * model.start(symbol) + unit * model.weight(symbol) <= range

  shares_are_in_order(model, symbol, symbol_count)
}

// The spans' numbers all fit in their bytes, so a carry never runs off the front of a code.
pub spec fn Span.fits(self) -> Bool { @low + @range <= pow256(@moved) << 64 }

pub proof fn part_fits(model: Model, span: Span, symbol: Symbol) {
  require span.fits()
  claim span.part(model, symbol).fits()

  share_fits(model, span.range, symbol)
  unfold pow256(span.moved + 4) 4
}

proof fn span_fits(model: Model, bytes: [u8]) {
  claim span_after(model, bytes).fits()

  if bytes.last() is some(last) {
    span_fits(model, bytes[..bytes.size - 1])
    part_fits(model, span_after(model, bytes[..bytes.size - 1]), last)
  }
}
