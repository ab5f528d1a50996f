// The most bytes that an entry's code can take, whatever the model has learned. Only proofs use
// this. No symbol has less than one part in 2^20 of a span, so none costs more than 20 bits.
import ../../coding/model { Model, Symbol, end_of_entry, symbol_count }
import ../terms/plain_coder { Span, code_of, span_after, span_of }

pub proof fn code_is_bounded(model: Model, entry: [u8]) {
  claim code_of(model, entry).size <= 5 * (entry.size + 1) / 2 + 1

  bytes_are_bounded(model, entry)
  symbol_is_bounded(model, span_after(model, entry), entry.size, end_of_entry)
}

// Whether a span is at least as wide as this many symbols of five half-bytes each would leave it.
spec fn costs_at_most(span: Span, symbols: Int) -> Bool {
  half_bytes = 5 * symbols - 2 * span.moved
  half_bytes >= 0 and span.range >= least_range(half_bytes)
}

spec fn least_range(half_bytes: Int) -> Int {
  match half_bytes {
    0 => 1 << 63
    1 => 1 << 59
    2 => 1 << 55
    3 => 1 << 51
    4 => 1 << 47
    5 => 1 << 43
    6 => 1 << 39
    7 => 1 << 35
    else => 1 << 32
  }
}

proof fn bytes_are_bounded(model: Model, bytes: [u8]) {
  claim costs_at_most(span_after(model, bytes), bytes.size)

  if bytes.last() is some(last) {
    spec earlier = bytes[..bytes.size - 1]
    bytes_are_bounded(model, earlier)
    symbol_is_bounded(model, span_after(model, earlier), earlier.size, last)
  }
}

proof fn symbol_is_bounded(model: Model, span: Span, symbols: Int, symbol: Symbol) {
  require costs_at_most(span, symbols)
  claim costs_at_most(span.part(model, symbol), symbols + 1)

  share_is_wide_enough(model, span.range, symbol)
}

proof fn share_is_wide_enough(model: Model, range: Int, symbol: Symbol) {
  require 1 << 32 <= range < 1 << 64
  claim (model.unit(range) * model.weight(symbol)) << 20 >= range

  spec reciprocal = ((1 << 64) - 1) / model.start(symbol_count)
  unfold model.unit(range)
  if model.weight(symbol) == 1 {
    total_without(model, symbol, symbol_count)

    // The total is far enough below 2^20 to make up for rounding the unit down.
    prove reciprocal >= (1 << 44) + (1 << 32)
  } else {
    // Any other symbol has at least two units, which make up for a unit of half the width.
    prove reciprocal >= (1 << 43) + (1 << 32)
    prove range * reciprocal >= range * ((1 << 43) + (1 << 32))
    prove model.unit(range) * model.weight(symbol) >= model.unit(range) * 2
  }
}

// All the weights at their greatest would add up to just over 2^20, but not if one is at its least.
proof fn total_without(model: Model, unseen: Symbol, count: Int) {
  require model.weight(unseen) == 1, unseen < count <= symbol_count
  decreases count
  claim model.start(count) <= (count - 1) * 4081 + 1

  if count > unseen + 1 { total_without(model, unseen, count - 1) }
}
