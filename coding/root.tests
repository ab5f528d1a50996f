const moved = Ring { start: log_start, oldest: 1000, card_size: 4096 }

test "a root reads back exactly" (
  side: Side,
  released_count: Offset,
  recovery_slot: Slot,
  base_slot: Slot,
) {
  root = Root { side, ring: moved, released_count, recovery_slot, base_slot }
  expect decode(encode(root), side, 4096) == root
}

test "any flipped bit is noticed" {
  var bytes = encode(Root {
    side: :left,
    ring: moved,
    released_count: 7,
    recovery_slot: :third,
    base_slot: :first,
  })

  bit = each(0..root_size * 8)
  bytes[bit / 8] ^= u8(1) << (bit % 8)
  expect decode(bytes, :left, 4096) is none
}

test "a root only suits a card of another size while nothing is released" {
  released_count = each(0, 1)
  bytes = encode(Root {
    side: :left,
    ring: moved,
    released_count,
    recovery_slot: :first,
    base_slot: :first,
  })

  expect (decode(bytes, :left, each(4095, 4097)) is none) == (released_count == 1)
}
