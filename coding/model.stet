// What the log has learned about its text: how often each byte has come up, and how often an entry
// has ended. It's kept in one byte for each symbol, so that a saved copy is both small and exact.

// The symbols are the 256 bytes, and then this one, which follows the last byte of each entry.
pub const end_of_entry = 256
pub const symbol_count = 257

pub type Symbol = Int where 0 <= it < symbol_count

// A symbol's weight is this many times its count, plus one so that a new byte can still be coded.
const weight_per_count = 16

// Any counts make a usable model, so none that are read from a card can upset the coder.
pub data Model { counts: [u8; symbol_count] = [0; symbol_count] }

// The model once it has learned an entry.
pub spec fn Model.after(self, entry: [u8]) -> Model {
  @after_bytes(entry).after_symbol(end_of_entry)
}

spec fn Model.after_bytes(self, bytes: [u8]) -> Model {
  last = bytes.last() else return self
  @after_bytes(bytes[..bytes.size - 1]).after_symbol(last)
}

spec fn Model.after_symbol(self, symbol: Symbol) -> Model {
  opaque

  claim every other in 0..symbol_count {
    kept = if @counts[symbol] == 255 { (@counts[other] + 1) / 2 } else { @counts[other] }
    result.counts[other] == if other == symbol { kept + 1 } else { kept }
  }

  var counts = @counts
  if @counts[symbol] == 255 {
    for other in 0..symbol_count { counts[other] = u8((@counts[other] + 1) / 2) }
  }

  counts[symbol] += 1
  Model { counts }
}

// How many units a symbol owns, and how many the symbols before it do.
pub spec fn Model.weight(self, symbol: Symbol) -> Int { @counts[symbol] * weight_per_count + 1 }

pub spec fn Model.start(self, symbol: Int) -> Int {
  require 0 <= symbol <= symbol_count
  claim symbol <= result <= symbol * (255 * weight_per_count + 1)

  if symbol == 0 { 0 } else { @start(symbol - 1) + @weight(symbol - 1) }
}

// How wide a unit is, when the symbols share this range.
pub spec fn Model.unit(self, range: Int) -> Int {
  opaque

  claim if range >= 0 { 0 <= result and result * @start(symbol_count) <= range }
  claim if range >= 1 << 32 { result >= 1 }

  range * (((1 << 64) - 1) / @start(symbol_count)) / (1 << 64)
}

// No two symbols' shares overlap.
pub proof fn shares_are_in_order(model: Model, first: Int, second: Int) {
  require 0 <= first < second <= symbol_count
  claim model.start(first) + model.weight(first) <= model.start(second)
}

pub fn Model.learn(edit self, entry: [u8]) {
  claim self == (old self).after(entry)

  for at, byte in entry {
    invariant self == (old self).after_bytes(entry[..at])

    @count(byte)
  }

  @count(end_of_entry)
}

fn Model.count(edit self, symbol: Symbol) {
  claim self == (old self).after_symbol(symbol)

  if @counts[symbol] == 255 {
    // Halving lets recent text outweigh old. It rounds up, so a rare byte is never forgotten.
    for edit count in @counts { count -= count / 2 }
  }

  @counts[symbol] += 1
}

// A model in the form that the coder needs. Each symbol owns the units from its start to the next
// symbol's, and the last start is the total. Every 16th start is kept again, for a quick search.
pub type Shares {
  pub readonly model: ProofOnly<Model>,
  starts: [u32; symbol_count + 1],
  group_starts: [u32; 16],
  reciprocal: u64,
}
  claim every symbol in 0..=symbol_count { @starts[symbol] == @model.start(symbol) }
  claim every group in 0..16 { @group_starts[group] == @starts[16 * group] }
  claim @reciprocal == u64.max_value() / @model.start(symbol_count)

pub fn Model.shares(self) -> Shares {
  claim result.model == self

  var starts = [u32(0); symbol_count + 1], total = u32(0)
  for symbol, count in @counts {
    total += u32(count) * weight_per_count + 1
    starts[symbol + 1] = total
  }

  var group_starts = [u32(0); 16]
  for group in 0..16 { group_starts[group] = starts[16 * group] }
  Shares { model: proof_only(self), starts, group_starts, reciprocal: u64.max_value() / u64(total) }
}

pub fn Shares.start(self, symbol: Symbol) -> u64 {
  claim result == @model.start(symbol)

  @starts[symbol]
}

pub fn Shares.weight(self, symbol: Symbol) -> u64 {
  claim result == @model.weight(symbol)

  @starts[symbol + 1] - @starts[symbol]
}

// Divides a range by the total weight. A multiplication is faster than a division, and may only
// come out lower, so the symbols' shares still fit in the range.
pub fn Shares.unit_of(self, range: u64) -> u64 {
  claim result == @model.unit(range)

  range.mul_high(@reciprocal)
}

// Returns the symbol that owns a unit, or none if the unit is past them all.
pub inline fn Shares.owner(self, unit: u64) -> Symbol? {
  claim (result is none) == (unit >= @model.start(symbol_count))
  claim if result is some(symbol) {
    @model.start(symbol) <= unit < @model.start(symbol) + @model.weight(symbol)
  }

  if unit >= @starts[end_of_entry] {
    return if unit < @starts[symbol_count] { end_of_entry } else { none }
  }

  first = 16 * last_at_or_below(@group_starts, u32(unit))
  prove 0 <= first <= 240 and @starts[first] <= unit < @starts[first + 16]
  first + last_at_or_below(@starts[first..first + 16], u32(unit))
}

// Comparing all 16 starts at once is faster than a binary search, whose loads wait for each other.
inline fn last_at_or_below(starts: [u32], unit: u32) -> Int {
  require starts.size == 16
  claim -1 <= result < 16
  claim result == -1 or starts[result] <= unit
  claim result == 15 or unit < starts[result + 1]

  var above = u32(0)
  for k in 0..16 {
    above |= if starts[k] > unit { u32(1) << k } else { 0 }
  }

  (above | (1 << 16)).trailing_zeros() - 1
}
