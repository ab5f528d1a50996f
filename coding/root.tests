const moved = Ring { start: log_start, oldest: 1000, card_size: 4096 }

test "a root reads back exactly" (side: Side, released_count: Offset, saved: Slot, base: Slot) {
  root = Root { side, ring: moved, released_count, saved, base }
  expect decode(encode(root), side, 4096) == root
}

test "any flipped bit is noticed" {
  var bytes =
    encode(Root { side: :left, ring: moved, released_count: 7, saved: :third, base: :first })
  bit = each(0..root_size * 8)
  bytes[bit / 8] ^= u8(1) << (bit % 8)
  expect decode(bytes, :left, 4096) is none
}

test "a root only suits a card of another size while nothing is released" {
  released_count = each(0, 1)
  bytes = encode(Root { side: :left, ring: moved, released_count, saved: :first, base: :first })
  expect (decode(bytes, :left, each(4095, 4097)) is none) == (released_count == 1)
}
