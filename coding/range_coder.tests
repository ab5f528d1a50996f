import random
import ./model { Model }

fn encoded(model: Model, entry: [u8]) -> List<u8> {
  var code = List<u8>()
  encode(model.shares(), entry, edit code)
  code
}

// Returns the entry that starts the input, and the size of its code.
fn decoded(model: Model, input: [u8], max_size: Size = 1 << 20) -> (List<u8>, Size)? {
  var entry = List<u8>()
  size = try decode(model.shares(), input, max_size, edit entry)
  (entry, size)
}

// The plain version keeps the whole of each number as a list of digits in base 256, and finds the
// ending by trying every length.
fn plain_code(model: Model, entry: [u8]) -> List<u8> {
  weights = model.counts.map(count => i128(count) * 16 + 1)
  whole = i128(1) << 64
  reciprocal = (whole - 1) / weights.sum()
  var low = List.filled(8, u8(0)), range = whole - 1
  for symbol in entry.map(byte => Int(byte)) + [256] {
    unit = range * reciprocal / whole
    low = plus(low, unit * weights[..symbol].sum())
    range = unit * weights[symbol]
    if range < 1 << 32 {
      low.extend([0, 0, 0, 0])
      range *= 1 << 32
    }
  }

  highest = plus(low, range - 1)
  for size in 1..=low.size {
    for code in [copy low[..size], plus(low[..size], 1)] {
      rest = low.size - size
      if code + List.filled(rest, u8(0)) >= low and code + List.filled(rest, u8(255)) <= highest {
        return code
      }
    }
  }

  panic("the interval is empty")
}

fn plus(digits: [u8], amount: i128) -> List<u8> {
  var sum = copy digits, rest = amount
  for edit digit in reverse sum {
    rest += digit
    digit = u8(rest % 256)
    rest /= 256
  }

  sum
}

fn check_round_trip(model: Model, entry: [u8], next: [u8]) {
  code = encoded(model, entry)
  expect code == plain_code(model, entry)
  for after in [copy next, List.filled(8, u8(0)), List.filled(8, u8(255))] {
    expect decoded(model, code + after) == (copy entry, code.size)
  }
}

test "an empty entry, worked by hand" {
  // A new model gives the end of an entry the top 1/257 of the range, from just over 0xff00ff.
  // That's too narrow for one byte, and 0xff01 is the first pair that fits.
  expect encoded(Model {}, "") == [0xff, 0x01]
}

test "a code matches the plain version, and reads back whatever follows" (
  model: Model,
  entry: List<u8>,
  next: List<u8>,
) {
  check_round_trip(model, entry, next)
}

test "the likeliest and the least likely symbols read back" {
  var model = Model { counts: [each(u8(0), u8(255)); 257] }
  byte = each(u8(0), u8(255))
  model.counts[byte] = each(u8(0), u8(255))
  check_round_trip(model, List.filled(each(0, 1, 2, 3, 300), byte), [])
}

// Random entries almost never carry past one word, so this gets them by decoding a number that's
// just above a long run of 0xff.
test "a carry runs through many bytes" (seed: u32) {
  var rng = random.new(seed), entry = List<u8>()
  start = [u8(1 + rng.below(250))] + List.filled(24, u8(0)) + List.filled(20, u8(0x55))
  _ = decode(Model {}.shares(), start, 40, edit entry)
  if entry.size == 40 {
    expect encoded(Model {}, entry)[..25] == start[..25]
    check_round_trip(Model {}, entry, [])
  }
}

test "no shorter code would be read as the same entry" (model: Model, entry: List<u8>) {
  code = encoded(model, entry)
  cut = code[..code.size - 1]
  for shorter in [copy cut, plus(cut, 1)] {
    expect [u8(0), u8(255)].any(next => {
      decoded(model, shorter + List.filled(16, next)).map(found => found.0) != entry
    })
  }
}

test "a code that's cut short isn't read as any entry" (model: Model, entry: List<u8>) {
  code = encoded(model, entry)
  for size in 0..code.size { expect decoded(model, code[..size]) is none }
}

test "the start of a longer code isn't taken for a shorter entry's" {
  // Padded with zeros, these three bytes fall inside the interval of the entry [0].
  expect decoded(Model {}, encoded(Model {}, [1, 0, 0, 0])[..3]) is none
}

test "decoding stops at the size that it's given" {
  code = encoded(Model {}, "diesel")
  expect decoded(Model {}, code, max_size: 6) is not none
  expect decoded(Model {}, code, max_size: 5) is none
}

// Random bytes seldom decode, so this also tries every last byte on a real code.
test "the only bytes that decode are an entry's own code" (model: Model, bytes: List<u8>) {
  code = encoded(model, bytes)
  for input in [copy bytes] + List.filled_by(256, last => code[..code.size - 1] + [u8(last), 0]) {
    if decoded(model, input) is some((entry, size)) {
      expect encoded(model, entry) == input[..size]
    }
  }
}
