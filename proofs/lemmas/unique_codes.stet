// Which entry's code some input starts with. Each symbol's part of a span is apart from the others,
// so the input's number picks one symbol at a time, and no input starts with two entries' codes.
import ../../coding/model { Model, Symbol, end_of_entry, shares_are_in_order, symbol_count }
import ../terms/plain_coder {
  Span, block, code_is_its_block, code_of, share_fits, span_after, span_of,
}

pub spec fn starts_with_code(input: [u8], model: Model, entry: [u8]) -> Bool {
  opaque

  code_of(model, entry).is_prefix_of(input)
}

pub proof fn codes_are_unique(input: [u8], model: Model, first: [u8], second: [u8]) {
  require starts_with_code(input, model, first), starts_with_code(input, model, second)
  claim first == second

  code_is_in_span(input, model, first)
  part_is_inside(input, model, span_after(model, first), end_of_entry)
  next_symbol_is_forced(input, model, first, end_of_entry, second)
}

// The number that the input's first bytes spell. Past its end, they count as zeros.
pub spec fn number(input: [u8], size: Int) -> Int {
  claim result >= 0

  if size <= 0 { 0 } else { number(input, size - 1) * 256 + (input.get(size - 1) else 0) }
}

// How far the input's number is above the span's low end.
pub spec fn offset_in(input: [u8], span: Span) -> Int { number(input, span.moved + 8) - span.low }

// The decoder gives up once its window has moved past the input.
pub spec fn is_reached(input: [u8], span: Span) -> Bool { span.moved < max(input.size, 1) }

pub spec fn is_in(input: [u8], span: Span) -> Bool {
  is_reached(input, span) and 0 <= offset_in(input, span) < span.range
}

pub spec fn picks(input: [u8], model: Model, span: Span, symbol: Symbol) -> Bool {
  unit = model.unit(span.range)
  0 <= offset_in(input, span) - unit * model.start(symbol) < unit * model.weight(symbol)
}

// The four bytes from here.
pub spec fn word(input: [u8], at: Int) -> Int {
  claim 0 <= result < 1 << 32

  (Int(input.get(at) else 0) << 24)
    + (Int(input.get(at + 1) else 0) << 16)
    + (Int(input.get(at + 2) else 0) << 8)
    + (input.get(at + 3) else 0)
}

pub proof fn number_grows(input: [u8], size: Int) {
  require size >= 0
  claim number(input, size + 4) == (number(input, size) << 32) + word(input, size)
}

pub proof fn part_is_inside(input: [u8], model: Model, span: Span, symbol: Symbol) {
  spec part = span.part(model, symbol)
  claim is_in(input, part) == (picks(input, model, span, symbol) and is_reached(input, part))
  claim if is_in(input, part) { is_in(input, span) }

  share_fits(model, span.range, symbol)
  number_grows(input, span.moved + 8)
}

proof fn one_symbol_is_picked(
  input: [u8],
  model: Model,
  span: Span,
  first: Symbol,
  second: Symbol,
) {
  require picks(input, model, span, first), picks(input, model, span, second)
  claim first == second

  if first < second { shares_are_in_order(model, first, second) }
  if second < first { shares_are_in_order(model, second, first) }
}

proof fn earlier_spans_hold(input: [u8], model: Model, bytes: [u8], size: Int) {
  require 0 <= size <= bytes.size, is_in(input, span_after(model, bytes))
  decreases bytes.size
  claim is_in(input, span_after(model, bytes[..size]))

  if size < bytes.size {
    spec rest = bytes[..bytes.size - 1]
    part_is_inside(input, model, span_after(model, rest), bytes[bytes.size - 1])
    earlier_spans_hold(input, model, rest, size)
  }
}

pub spec fn symbol_at(entry: [u8], at: Int) -> Symbol {
  if entry.get(at) is some(byte) { byte } else { end_of_entry }
}

// If the input starts with an entry's code, any bytes whose span it's in are that entry's start.
pub proof fn code_leads_the_way(input: [u8], model: Model, done: [u8], entry: [u8]) {
  require starts_with_code(input, model, entry)
  require done.is_empty() or is_in(input, span_after(model, done))
  decreases done.size
  claim done.size <= entry.size and done == entry[..done.size]
  claim is_in(input, span_after(model, done).part(model, symbol_at(entry, done.size)))

  if done.last() is some(last) {
    spec rest = done[..done.size - 1]
    spec span = span_after(model, rest)
    part_is_inside(input, model, span, last)
    code_leads_the_way(input, model, rest, entry)
    part_is_inside(input, model, span, symbol_at(entry, rest.size))
    one_symbol_is_picked(input, model, span, last, symbol_at(entry, rest.size))
  }

  code_is_in_span(input, model, entry)
  if done.size < entry.size {
    part_is_inside(input, model, span_after(model, entry), end_of_entry)
    earlier_spans_hold(input, model, entry, done.size + 1)
  }
}

pub proof fn next_symbol_is_forced(
  input: [u8],
  model: Model,
  done: [u8],
  symbol: Symbol,
  entry: [u8],
) {
  require starts_with_code(input, model, entry)
  require done.is_empty() or is_in(input, span_after(model, done))
  require picks(input, model, span_after(model, done), symbol)
  claim is_in(input, span_after(model, done).part(model, symbol))
  claim if symbol == end_of_entry { entry == done } else { entry.size > done.size }

  code_leads_the_way(input, model, done, entry)
  part_is_inside(input, model, span_after(model, done), symbol_at(entry, done.size))
  one_symbol_is_picked(input, model, span_after(model, done), symbol, symbol_at(entry, done.size))
}

pub proof fn some_symbol_is_picked(input: [u8], model: Model, done: [u8], entry: [u8]) {
  require starts_with_code(input, model, entry)
  require done.is_empty() or is_in(input, span_after(model, done))

  spec span = span_after(model, done)
  claim offset_in(input, span) < model.unit(span.range) * model.start(symbol_count)

  code_leads_the_way(input, model, done, entry)
  part_is_inside(input, model, span, symbol_at(entry, done.size))
  shares_are_in_order(model, symbol_at(entry, done.size), symbol_count)
}

// The input starts with an entry's code just when its number is in the block that the code names.
pub proof fn code_is_in_span(input: [u8], model: Model, entry: [u8]) {
  spec span = span_of(model, entry)
  spec size = span.ending_size()
  claim starts_with_code(input, model, entry)
    == (span.moved + size <= input.size
      and 0 <= number(input, span.moved + 8) - span.first_block(size) * block(size) < block(size))

  claim if starts_with_code(input, model, entry) { is_in(input, span) }

  code_is_its_block(model, entry)
  if span.moved + size <= input.size {
    number_is_big_endian(input, span.moved + size)
    big_endian_order(input[..span.moved + size], code_of(model, entry))
    number_is_in_block(input, span.moved, size)
  }
}

proof fn number_is_in_block(input: [u8], moved: Int, size: Int) {
  require moved >= 0, 1 <= size <= 5
  claim 0 <= number(input, moved + 8) - number(input, moved + size) * block(size) < block(size)
}

proof fn number_is_big_endian(input: [u8], size: Int) {
  require 0 <= size <= input.size
  claim number(input, size) == big_endian(input[..size])
}
