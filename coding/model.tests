test "it counts each byte, and the end of each entry" {
  var model = Model {}
  model.learn("salt")
  model.learn("saline")
  expect "saltinez".bytes.map(byte => model.counts[byte]) == [2, 2, 2, 1, 1, 1, 1, 0]
  expect model.counts[end_of_entry] == 2
}

test "a full count halves them all, and a rare byte is still remembered" {
  var model = Model {}
  model.learn("rmmmmmm")
  model.learn("a".repeat(256))
  expect "armz".bytes.map(byte => model.counts[byte]) == [129, 1, 3, 0]
}

test "every symbol has a share, and owns it from end to end" (model: Model) {
  shares = model.shares()
  var next = u64(0)
  for symbol in 0..symbol_count {
    expect shares.start(symbol) == next
    expect shares.weight(symbol) == 16 * u64(model.counts[symbol]) + 1
    expect shares.owner(next) == symbol
    next += shares.weight(symbol)
    expect shares.owner(next - 1) == symbol
  }

  expect shares.owner(next) is none
}

test "the shares fit in a range, and waste almost none of it" (model: Model, range: u64) {
  total = model.counts.sum(count => 16 * u64(count) + 1)
  expect model.shares().unit_of(range) <= range / total
  expect model.shares().unit_of(range) + 1 >= range / total
}
