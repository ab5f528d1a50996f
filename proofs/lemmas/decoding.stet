// Lemmas for the decoder: one for each step, which says what's known of the input after it.
import ../../coding/model { Model, Symbol, end_of_entry, symbol_count }
import ../../coding/range_coder { Ending, has_no_code, min_range }
import ../terms/plain_coder { block, code_of, share_fits, span_after, span_of }
import ./encoding { ending_of_span, is_ending_of }
import ./unique_codes { is_in, is_reached, number, offset_in, starts_with_code, word }

proof fn window_of_number(input: [u8], at: Int) {
  require at >= 0
  claim number(input, at + 8)
    == (number(input, at) << 64) + (word(input, at) << 32) + word(input, at + 4)
}

pub proof fn past_all_symbols(input: [u8], model: Model, done: [u8], max_size: Int) {
  spec span = span_after(model, done)

  require done.is_empty() or is_in(input, span)

  claim if offset_in(input, span) >= model.unit(span.range) * model.start(symbol_count) {
    has_no_code(input, model, max_size)
  }

  prove every entry: List<u8> {
    if starts_with_code(input, model, entry) {
      offset_in(input, span) < model.unit(span.range) * model.start(symbol_count)
    }
  } by {
    unique_codes.some_symbol_is_picked(input, model, done, entry)
  }
}

pub proof fn symbol_is_read(input: [u8], model: Model, done: [u8], symbol: Symbol, max_size: Int) {
  spec span = span_after(model, done)
  spec part = span.part(model, symbol)
  spec unit = model.unit(span.range)
  spec offset = offset_in(input, span) - unit * model.start(symbol)
  spec range = unit * model.weight(symbol)

  require done.is_empty() or is_in(input, span)
  require offset_in(input, span) >= 0
  require model.start(symbol)
    <= offset_in(input, span) / unit
    < model.start(symbol) + model.weight(symbol)

  claim 0 <= offset < range <= span.range and unit * model.start(symbol) >= 0
  claim if range < min_range {
    part.moved == span.moved + 4
      and part.range == range << 32
      and offset_in(input, part) == (offset << 32) + word(input, span.moved + 8)
  } else {
    part.moved == span.moved and part.range == range and offset_in(input, part) == offset
  }

  claim if not is_reached(input, part) or (symbol != end_of_entry and done.size >= max_size) {
    has_no_code(input, model, max_size)
  }

  claim if symbol == end_of_entry and not starts_with_code(input, model, done) {
    has_no_code(input, model, max_size)
  }

  share_fits(model, span.range, symbol)
  unique_codes.number_grows(input, span.moved + 8)
  prove every entry: List<u8> {
    if starts_with_code(input, model, entry) {
      is_reached(input, part)
        and if symbol == end_of_entry { entry == done } else { entry.size > done.size }
    }
  } by {
    unique_codes.next_symbol_is_forced(input, model, done, symbol, entry)
  }
}

pub proof fn ending_is_read(
  input: [u8],
  model: Model,
  entry: [u8],
  window: u64,
  offset: u64,
  ending: Ending,
) {
  spec span = span_of(model, entry)
  spec low = window -% offset

  require window == (word(input, span.moved) << 32) + word(input, span.moved + 4)
  require offset == offset_in(input, span), offset < span.range
  require is_ending_of(low, u64(span.range), ending)

  claim code_of(model, entry).size == span.moved + ending.size
  claim starts_with_code(input, model, entry)
    == ((window ^ (low +% ending.gap)) >> (64 - 8 * ending.size) == 0
      and span.moved + ending.size <= input.size)

  window_of_number(input, span.moved)
  ending_of_span(span, low, ending)
  unique_codes.code_is_in_span(input, model, entry)
  same_block(window, offset, ending.gap, ending.size)
}

proof fn same_block(window: u64, offset: u64, gap: u64, size: Int) {
  spec start = window -% offset +% gap

  require 1 <= size <= 5, gap + block(size) < 1 << 64, start % block(size) == 0

  claim ((window ^ start) >> (64 - 8 * size) == 0) == (gap <= offset < gap + block(size))

  cases size
}
