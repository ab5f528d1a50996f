// Starts an empty log, in an order of writes that no cut can leave half done.
part of cutlog

// Starts an empty log, in place of whatever the card holds. Its recovery will never replay more
// than replay_limit bytes, whether they're counted on the card or as text. If the power is cut, the
// card opens just as it did before, or as not formatted, or as the empty log.
pub fn format(replay_limit: Offset) -> Journal fails Problem | Fault uses Card {
  // A cut can leave the byte at formatted_at saying either "formatted" or "not formatted". So it's
  // only written, by itself, over an untouched card that says "formatted", or a whole empty log.
  claim before Card.write(at, bytes) {
    if at == formatted_at {
      bytes.size == 1 and ((Card.write never called and was_found_formatted()) or has_empty_log())
    }
  }

  // All else is written while the card says that it isn't formatted, so `open` never sees it torn.
  claim before Card.write(at, _) { at == formatted_at or is_unformatted() }

  // It only returns once it has written a whole empty log, and last of all said so.
  claim if succeeds {
    has_empty_log()
      and last Card.write(at, bytes) returned _
      and at == formatted_at
      and bytes == [0]
  }

  // It only refuses a card that's too small, and then leaves it alone.
  claim if fails Problem {
    Card.write never called and any Card.size() returned size { size < min_card_size }
  }

  card_size = Card.size()
  if card_size < min_card_size { fail Problem.card_too_small }

  saved = Checkpoint { replay_limit, end_address: log_start, entry_count: 0, model: Model {} }
  first = Root.new(card_size)

  // A cut could tear a blank that's written again, and `open` would then trust what's behind it.
  if Card.read(formatted_at, 1)[0] != blank { write_and_check(formatted_at, [blank]) }
  write_and_check(signature_at, signature)
  save(saved, first.recovery_slot, first)
  write_and_check(log_start, [blank])
  write_and_check(formatted_at, [0])
  Journal.from(saved, first, 0)
}

// These three say what `format` knows of the card, from the calls that it has made so far.
spec fn was_found_formatted() -> Bool {
  any Card.read(at, size) returned bytes { at == formatted_at and size > 0 and bytes[0] != blank }
}

spec fn is_unformatted() -> Bool {
  was_found_blank = any Card.read(at, size) returned bytes {
    at == formatted_at and size > 0 and bytes[0] == blank
  }

  (was_found_blank or Card.write(formatted_at) returned _)
    and every Card.write(at, bytes) returned _ { at != formatted_at or bytes == [blank] }
}

spec fn has_empty_log() -> Bool {
  Card.write(signature_at, signature) returned _
    and Card.write(Slot.first.at) returned _
    and Card.write(Side.left.at) returned _
    and Card.write(selector_at, [Side.left.selector]) returned _
    and Card.write(log_start, [blank]) returned _
}
