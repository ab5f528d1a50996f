test "a checkpoint reads back exactly" (saved: Checkpoint) { expect decode(encode(saved)) == saved }

test "any flipped bit is noticed" {
  bytes =
    encode(Checkpoint { replay_limit: 64, end_address: 900, entry_count: 12, model: Model {} })
  for bit in 0..size * 8 {
    var damaged = copy bytes
    damaged[bit / 8] ^= u8(1) << (bit % 8)
    expect decode(damaged) is none
  }
}
