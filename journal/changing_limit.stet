// Changes the replay limit, by saving a checkpoint that has the new one.
part of cutlog

// Sets a new limit, toward which the entries since the last save still count. Returning
// acknowledges it. If the card fails first, the next `open` finds either the old limit or the new,
// and `replay_limit` says which. Setting the limit that the log already has writes nothing.
pub fn Journal.set_replay_limit(edit self, replay_limit: Offset) fails Problem | Fault uses Card {
  // It needs no room, and writes over nothing that the log uses. The selector goes last.
  claim before Card.write(at, bytes) { (old @root).can_spare(at, bytes.size) }
  claim before Card.write(at, _) {
    if at == selector_at { has_filled_spares(old @root) }
  }

  // A new limit is only acknowledged after that write.
  claim if succeeds and replay_limit != old @replay_limit {
    @replay_limit == replay_limit and last Card.write(at, _) returned _ and at == selector_at
  }

  claim if fails Problem or replay_limit == old @replay_limit { Card.write never called }
  claim if fails or replay_limit == old @replay_limit { identical(self, old self) }

  // It forgets nothing, and takes no room.
  claim @model == old @model and @entry_count == old @entry_count
  claim @released_count == old @released_count and @free_bytes() == (old self).free_bytes()

  @check_writable()
  if replay_limit == @replay_limit { return }

  saved = @saved_with_limit(replay_limit)
  next = @root.after_save()
  save(saved, next.recovery_slot, next)
  if @replay.is_within(replay_limit) {
    @replay_limit = replay_limit
    @root = next
    @checkpoint_bytes = checkpoint.encode(saved)
    @recent = proof_only(@recent.with_limit(replay_limit))
  } else {
    self = Journal.from(saved, next, @end_place)
  }
}

fn Replay.is_within(self, limit: Offset) -> Bool { @card_bytes <= limit and @text_bytes <= limit }

// The checkpoint that commits a change of limit.
fn Journal.saved_with_limit(self, replay_limit: Offset) -> Checkpoint {
  claim every history: History {
    if @is_for(history) {
      result.point() == history.with_limit(replay_limit).log().recent.point
    }
  }

  // Recovery still starts where it did, if it can.
  if @replay.is_within(replay_limit) {
    saved = checkpoint.decode(@checkpoint_bytes) else never
    return Checkpoint { ..saved, replay_limit }
  }

  // Otherwise it starts from the log's end. There's no record to hide until the selector is
  // written, so this save takes no blank as an append's does.
  Checkpoint { replay_limit, end_address: @end_address(), entry_count: @entry_count, model: @model }
}
