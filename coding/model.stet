// What the log has learned about its text: how often each byte has come up, and how often an entry
// has ended. It's kept in one byte for each symbol, so that a saved copy is both small and exact.

// The symbols are the 256 bytes, and then this one, which follows the last byte of each entry.
pub const end_of_entry = 256
pub const symbol_count = 257

pub type Symbol = Int where 0 <= it < symbol_count

// A symbol's weight is this many times its count, plus one so that a new byte can still be coded.
const weight_per_count = 16

// Any counts make a usable model, so none that are read from a card can upset the coder.
pub data Model { counts: [u8; symbol_count] = [0; symbol_count] }

pub fn Model.learn(edit self, entry: [u8]) {
  for byte in entry { @count(byte) }
  @count(end_of_entry)
}

fn Model.count(edit self, symbol: Symbol) {
  if @counts[symbol] == 255 {
    // Halving lets recent text outweigh old. It rounds up, so a rare byte is never forgotten.
    for edit count in @counts { count -= count / 2 }
  }

  @counts[symbol] += 1
}

// A model in the form that the coder needs. Each symbol owns the units from its start to the next
// symbol's, and the last start is the total. Every 16th start is kept again, for a quick search.
pub type Shares { starts: [u32; symbol_count + 1], group_starts: [u32; 16], reciprocal: u64 }

pub fn Model.shares(self) -> Shares {
  var starts = [u32(0); symbol_count + 1], total = u32(0)
  for symbol, count in @counts {
    total += u32(count) * weight_per_count + 1
    starts[symbol + 1] = total
  }

  var group_starts = [u32(0); 16]
  for group in 0..16 { group_starts[group] = starts[16 * group] }
  Shares { starts, group_starts, reciprocal: u64.max_value() / u64(total) }
}

pub fn Shares.start(self, symbol: Symbol) -> u64 { @starts[symbol] }

pub fn Shares.weight(self, symbol: Symbol) -> u64 { @starts[symbol + 1] - @starts[symbol] }

// Divides a range by the total weight. A multiplication is faster than a division, and may only
// come out lower, so the symbols' shares still fit in the range.
pub fn Shares.unit_of(self, range: u64) -> u64 { range.mul_high(@reciprocal) }

// Returns the symbol that owns a unit, or none if the unit is past them all.
pub inline fn Shares.owner(self, unit: u64) -> Symbol? {
  if unit >= @starts[end_of_entry] {
    return if unit < @starts[symbol_count] { end_of_entry } else { none }
  }

  first = 16 * last_at_or_below(@group_starts, u32(unit))
  first + last_at_or_below(@starts[first..first + 16], u32(unit))
}

// Comparing all 16 starts at once is faster than a binary search, whose loads wait for each other.
inline fn last_at_or_below(starts: [u32], unit: u32) -> Int {
  require starts.size == 16

  var above = u32(0)
  for k in 0..16 {
    above |= if starts[k] > unit { u32(1) << k } else { 0 }
  }

  (above | (1 << 16)).trailing_zeros() - 1
}
