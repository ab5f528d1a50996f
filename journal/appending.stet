// Adds an entry, and commits it by its mark or by saving the model after it.
part of cutlog

// Adds an entry. Returning acknowledges it: from then on it survives any cut. If the card fails
// first, the next `open` finds either the whole entry or none of it, and `entry_count` says which.
pub fn Journal.append(edit self, entry: [u8]) fails Problem | Fault uses Card {
  spec mark_at = old @end_address()

  // It never writes over a kept entry, the current root, its checkpoints or the format's header.
  claim before Card.write(at, bytes) {
    (old @root.ring).is_past(old @end_place, at, bytes.size)
      or (old @root).can_spare(at, bytes.size)
  }

  // The write that commits an entry is of one byte, and comes after all that it depends on.
  claim before Card.write(at, bytes) {
    if at == mark_at or at == selector_at {
      bytes.size == 1 and any Ring.write(_, place, _) returned _ { place == old @end_place + 1 }
    }
  }

  claim before Card.write(at, _) {
    if at == selector_at { has_filled_spares(old @root) }
  }

  // An entry is only acknowledged after that write.
  claim if succeeds {
    @entry_count == old @entry_count + 1
      and last Card.write(at, _) returned _
      and (at == mark_at or at == selector_at)
  }

  // Each entry counts in full toward the replay, unless the model was saved after it.
  claim if succeeds {
    if @root != old @root {
      @replay == Replay {} and last Card.write(at, _) returned _ and at == selector_at
    } else {
      @replay.text_bytes == old @replay.text_bytes + entry.size
        and @replay.card_bytes == old @replay.card_bytes + @end_place - old @end_place
    }
  }

  // An entry that's refused leaves the card as it was, and no failure changes what's been learned.
  claim if fails Problem { Card.write never called }
  claim if fails {
    @model == old @model and @end_place == old @end_place and @entry_count == old @entry_count
  }

  @check_writable()
  if @entry_count == max_count { fail Problem.full }

  record.encode(@model, entry, edit @buffer)
  if @buffer.size - 1 <= @replay_limit - @replay.card_bytes
      and entry.size <= @replay_limit - @replay.text_bytes {
    @append_by_mark(entry)
  } else {
    @append_by_saving(entry)
  }
}

// The mark goes last, over the blank that has hidden the rest of the record until then.
fn Journal.append_by_mark(edit self, entry: [u8]) {
  proved require @buffer == record_of(@model, entry) + [blank] and @entry_count < max_count
  proved require @replay.card_bytes + @buffer.size - 1 <= @replay_limit
  proved require @replay.text_bytes + entry.size <= @replay_limit

  if @buffer.size - 1 > @free_bytes() { fail Problem.full }

  @root.ring.write(@end_place + 1, @buffer[1..])
  write_and_check(@end_address(), @buffer[..1])

  // Passing our own field to `add` would copy it.
  buffer = replace(edit @buffer, [])
  @add(buffer[..buffer.size - 1], entry)
  @buffer = buffer
}

// The blank stays in front of the record for good, so recovery from the old checkpoint stops short
// of it, and the new checkpoint starts after it. So it's never replayed, however long it is.
fn Journal.append_by_saving(edit self, entry: [u8]) {
  proved require @buffer == record_of(@model, entry) + [blank] and @entry_count < max_count

  if @buffer.size > @free_bytes() { fail Problem.full }

  saved = @saved_after(entry)
  @root.ring.write(@end_place + 1, @buffer)
  next = @root.after_save()
  save(saved, next.recovery_slot, next)
  self = Journal.from(saved, next, @end_place + @buffer.size)
}

// The checkpoint that commits the entry whose record is in the buffer.
fn Journal.saved_after(self, entry: [u8]) -> Checkpoint {
  proved require @buffer == record_of(@model, entry) + [blank]
  proved require @buffer.size <= @free_bytes() and @entry_count < max_count
  claim result.point()
    == @recent.point_after(entry, @root.ring.address_of(@end_place + @buffer.size))

  var saved = Checkpoint {
    replay_limit: @replay_limit,
    end_address: @root.ring.address(@end_place + @buffer.size),
    entry_count: @entry_count + 1,
    model: @model,
  }

  saved.model.learn(entry)
  saved
}
