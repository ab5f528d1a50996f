// Gives up the oldest entries, by saving the model that the rest need and moving the root on.
part of cutlog

// Releases every entry up to and including this number, so that its room can be used again.
// Returning acknowledges that. If the card fails first, the next `open` finds either all of them
// released or none, and `released_count` says which. Asking again is safe.
pub fn Journal.release(edit self, through: Int) fails Problem | Fault uses Card {
  // It needs no room, and writes over nothing that the log uses. The selector goes last.
  claim before Card.write(at, bytes) { (old @root).can_spare(at, bytes.size) }
  claim before Card.write(at, _) {
    if at == selector_at { has_filled_spares(old @root) }
  }

  // A release is only acknowledged after that write, unless it had been made already.
  claim if succeeds and through > old @released_count {
    @released_count == through and last Card.write(at, _) returned _ and at == selector_at
  }

  claim if fails Problem or through <= old @released_count { Card.write never called }
  claim if fails or through <= old @released_count { identical(self, old self) }

  // It forgets nothing.
  claim @model == old @model and @entry_count == old @entry_count

  @check_writable()
  if through > @entry_count { fail Problem.no_such_entry }
  if through <= @released_count { return }

  Release { base, next } = @after_release(@reader(), through)
  save(base, next.root.base_slot, next.root)
  self = next
}

// The checkpoint just after the released entries, and the journal that starts there.
unique type Release { base: Checkpoint, next: Journal }

// Works out a release, and writes nothing.
fn Journal.after_release(self, take reader: Reader, through: Count) -> Release fails Problem {
  proved require reader.size() == @end_place and reader.entry_count == 0
  proved require @released_count < through <= @entry_count
  claim if succeeds {
    result.next.root.side == @root.side.other() and result.next.root.base_slot == @root.spare()
  }

  claim every history: History {
    if @is_for(history) and reader.has_read(history, 0) {
      succeeds
        and result.next.is_for(history.release(through))
        and result.base.point() == history.release(through).log().base_point()
    }
  } by {
    release_finds_the_rest(self, history, through)
  }

  spec first = reader
  while @released_count + reader.entry_count < through {
    invariant reader.size() == @end_place and @released_count + reader.entry_count <= through
    invariant every history: History {
      if first.has_read(history, 0) { reader.has_read(history, reader.entry_count) }
    }

    decreases reader.bytes_left()

    if reader.next() is not :entry { fail Problem.damaged(@root.ring.address(reader.at)) }
  }

  base = Checkpoint {
    replay_limit: @replay_limit,
    end_address: @root.ring.address(reader.at),
    entry_count: through,
    model: reader.model,
  }

  // Recovery can't start among the released records, since their room will be used again.
  saved = checkpoint.decode(@checkpoint_bytes) else never
  tail_place = @end_place - @tail.size
  keeps_checkpoint = through < saved.entry_count
  if keeps_checkpoint != (reader.at < tail_place) { fail Problem.damaged(@root.ring.oldest) }

  next_root = @root.after_release(through, base.end_address, keeps_checkpoint)
  start = max(tail_place, reader.at)
  var next = Journal.from(if keeps_checkpoint { saved } else { base }, next_root, start - reader.at)

  // A damaged record can pass for a good one, and recovery mustn't start from what that taught.
  _ = next.add_records(@tail[start - tail_place..] + [blank])
  if next.model != @model
      or next.entry_count != @entry_count
      or next.end_place != @end_place - reader.at {
    fail Problem.damaged(@root.ring.oldest)
  }

  Release { base, next }
}
