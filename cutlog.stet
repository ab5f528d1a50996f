// A compressed log of short entries, for a very small card that can lose power at any byte.
//
// Each change is first written where nothing reads it, and then takes effect by a write of one
// byte. Whatever a cut leaves in that byte means either "before" or "after", so no checksum has to
// catch a cut. For most entries that byte is the record's mark. For one that would take recovery
// past its limit, it's the selector, which switches to a model that was saved after the entry. A
// release is committed by the selector too, once it has saved the model that the kept entries need.
// So is a change of limit, since the limit is kept with the saved model.

pub module

part proofs/replaying, proofs/staleness

// Every index and sum has to be proved, here and in the modules that this imports.
must only panic explicitly

import crc
import ./card { Card, Fault, Offset, blank, write_and_check }
import ./coding/card_lemmas
import ./coding/checkpoint { Checkpoint, max_count }
import ./coding/history { History, release_shortens_replay }
import ./coding/layout { Side, Slot, formatted_at, log_start, selector_at, signature, signature_at }
import ./coding/model { Model }
import ./coding/range_coder { has_no_code }
import ./coding/reader { Reader }
import ./coding/recent { Recent, model_after }
import ./coding/record { mark, record_of }
import ./coding/ring { Ring }
import ./coding/root { Root }
import ./coding/stream
import ./coding/unique_codes { starts_with_code }

pub type Count = checkpoint.Count

// The smallest card that can be formatted. It has no room for any entries.
pub const min_card_size = log_start + 1

pub type Problem =
  | not_formatted
  | not_a_log
  | card_too_small
  | older_card
  | full
  | stale
  | released
  | no_such_entry
  | other_log
  | damaged(Offset)

pub Problem is Shown {
  fn text(self) -> Text {
    match self {
      :not_formatted => "the card hasn't been formatted"
      :not_a_log => "the card holds something other than a log"
      :card_too_small => "a log needs a card of at least {min_card_size} bytes"
      :older_card => "an older version wrote the card, so it can only be read or formatted"
      :full => "the card has no room, or no number, for the entry"
      :stale => "the log has changed since it was opened, so it has to be opened again"
      :released => "that entry has been released"
      :no_such_entry => "no entry has that number"
      :other_log => "the log isn't the one that the bookmark came from"
      :damaged(at) => "the card is damaged, in the part that starts at byte {at}"
    }
  }
}

// The entries since the model was last saved, by their size on the card and their size as text.
pub data Replay { card_bytes: Size = 0, text_bytes: Size = 0 }

pub data Numbered { number: Int, entry: List<u8> }

// How far a collector has read. Numbers are used again after a format, or damage that drops
// entries, so it also has a checksum of what the log had learned by the end of that entry.
pub data Bookmark { number: Count, checksum: u32 }

// The bookmark before the first entry of any log.
pub fn Bookmark.new() -> Bookmark { Bookmark.after(0, Model {}) }

fn Bookmark.after(number: Count, model: Model) -> Bookmark {
  claim result.number == number and result.checksum == checksum_of(model)

  Bookmark { number, checksum: crc.crc32c(0, model.counts) }
}

spec fn checksum_of(model: Model) -> u32 {
  opaque

  crc.crc32c_of(0, model.counts)
}

// Whether the log has reached this bookmark's number, and had its checksum there.
internal spec fn Bookmark.is_in(self, history: History) -> Bool {
  @number <= history.entries().size and @checksum == checksum_of(history.stream.model_at(@number))
}

// An entry, and the bookmark that's just after it.
pub data Bookmarked { entry: List<u8>, bookmark: Bookmark }

// An open log. It can't be copied, since a copy would fall behind the card.
pub unique type Journal {
  pub readonly replay_limit: Offset,
  // What recovery would replay now. Just after `open`, that's what it did replay.
  pub readonly replay: Replay = Replay {},
  // This counts every entry since the format, so it's also the number of the newest.
  pub readonly entry_count: Count,
  pub readonly released_count: Count,
  root: Root,
  end: Offset,  // This is the place in the ring of the blank after the last record.
  model: Model,
  // These two are a copy of what recovery would read: the checkpoint, and the records after it.
  saved: [u8; checkpoint.size],
  tail: List<u8> = [],
  buffer: List<u8> = [],
  recent: ProofOnly<Recent>,  // This is what those two stand for.
}
  // The model is saved often enough that what's left to replay is always within the limit.
  claim @replay.card_bytes <= @replay_limit and @replay.text_bytes <= @replay_limit
  claim @tail.size <= @end < @root.ring.size()
  claim @tail.size == @replay.card_bytes
  claim @released_count == @root.released_count <= @recent.saved.entry_count
  // All that it knows follows from its checkpoint and the entries since, however it was made.
  claim checkpoint.holds(@saved, @recent.saved) and @tail == @recent.records()
  claim @replay_limit == @recent.saved.replay_limit and @replay.text_bytes == @recent.text_size()
  claim @recent.saved.end == @root.ring.address_of(@end - @tail.size)
  claim @model == @recent.model() and @entry_count == @recent.entry_count()

// Whether this is the journal of just these entries, with all that they taught the model.
internal spec fn Journal.is_for(self, history: History) -> Bool {
  @recent == history.log().recent and @root == history.root and @end == history.log().end()
}

// The journal of a log that ends at this checkpoint, which is at the place `end` in the ring.
fn Journal.from(saved: Checkpoint, root: Root, end: Offset) -> Journal {
  proved require end < root.ring.size() and saved.end == root.ring.address_of(end)
  proved require root.released_count <= saved.entry_count
  claim result.recent == Recent { saved: saved.point() }
  claim result.root == root and result.end == end

  Checkpoint { replay_limit, entry_count, model, .. } = saved
  Journal {
    replay_limit,
    entry_count,
    released_count: root.released_count,
    root,
    end,
    model,
    saved: checkpoint.encode(saved),
    recent: proof_only(Recent { saved: saved.point() }),
  }
}

// Starts an empty log, in place of whatever the card holds. Its recovery will never replay more
// than replay_limit bytes, whether they're counted on the card or as text. If the power is cut, the
// card opens just as it did before, or as not formatted, or as the empty log.
pub fn format(replay_limit: Offset) -> Journal fails Problem | Fault uses Card {
  // A cut can leave the byte at formatted_at saying either "formatted" or "not formatted". So it's
  // only written, by itself, over an untouched card that says "formatted", or a whole empty log.
  claim before Card.write(at, bytes) {
    if at == formatted_at {
      bytes.size == 1 and ((Card.write never called and was_found_formatted()) or has_empty_log())
    }
  }

  // All else is written while the card says that it isn't formatted, so `open` never sees it torn.
  claim before Card.write(at, _) { at == formatted_at or is_unformatted() }

  // It only returns once it has written a whole empty log, and last of all said so.
  claim if succeeds {
    has_empty_log()
      and last Card.write(at, bytes) returned _
      and at == formatted_at
      and bytes == [0]
  }

  // It only refuses a card that's too small, and then leaves it alone.
  claim if fails Problem {
    Card.write never called and any Card.size() returned size { size < min_card_size }
  }

  card_size = Card.size()
  if card_size < min_card_size { fail Problem.card_too_small }

  saved = Checkpoint { replay_limit, end: log_start, entry_count: 0, model: Model {} }
  first = Root.new(card_size)

  // A cut could tear a blank that's written again, and `open` would then trust what's behind it.
  if Card.read(formatted_at, 1)[0] != blank { write_and_check(formatted_at, [blank]) }
  write_and_check(signature_at, signature)
  save(saved, first.saved, first)
  write_and_check(log_start, [blank])
  write_and_check(formatted_at, [0])
  Journal.from(saved, first, 0)
}

// These three say what `format` knows of the card, from the calls that it has made so far.
spec fn was_found_formatted() -> Bool {
  any Card.read(at, size) returned bytes { at == formatted_at and size > 0 and bytes[0] != blank }
}

spec fn is_unformatted() -> Bool {
  was_found_blank = any Card.read(at, size) returned bytes {
    at == formatted_at and size > 0 and bytes[0] == blank
  }

  (was_found_blank or Card.write(formatted_at) returned _)
    and every Card.write(at, bytes) returned _ { at != formatted_at or bytes == [blank] }
}

spec fn has_empty_log() -> Bool {
  Card.write(signature_at, signature) returned _
    and Card.write(Slot.first.at) returned _
    and Card.write(Side.left.at) returned _
    and Card.write(selector_at, [Side.left.selector]) returned _
    and Card.write(log_start, [blank]) returned _
}

// Fills a slot, writes a root that names it, and only then makes that root the current one.
fn save(saved: Checkpoint, slot: Slot, next: Root) {
  write_and_check(slot.at, checkpoint.encode(saved))
  write_and_check(next.side.at, root.encode(next))
  write_and_check(selector_at, [next.side.selector])
}

// Opens the card's log, and recovers from a cut if there was one.
pub fn open() -> Journal fails Problem | Fault uses Card {
  // All that it may write is one blank, at the end of the log that it found, over a torn mark.
  claim Card.write.calls.size <= 1
  claim before Card.write(at, bytes) {
    bytes == [blank] and any find_log(_) returned found { found.1 and at == found.0.end_address() }
  }

  claim if succeeds {
    every Card.write(at, _) returned _ { at == result.end_address() }
  }

  claim if fails Problem { Card.write never called }

  claim if succeeds { bytes_read() <= most_to_read(result.replay_limit) }

  (journal, is_torn) = find_log(current_root())

  // The cut tore the last mark, so that entry was never acknowledged. This write isn't checked,
  // since the entries can be read even if it isn't kept. The journal is then stale for any change.
  if is_torn { Card.write(journal.end_address(), [blank]) }
  journal
}

fn Journal.end_address(self) -> Offset { @root.ring.address(@end) }

spec fn bytes_read() -> Int { Card.read.calls.sum(call => call.args.size) }

// The header, a root, a checkpoint, and no more of the records than the limit and one byte.
spec fn most_to_read(replay_limit: Int) -> Int {
  layout.header_size + layout.root_size + checkpoint.size + replay_limit + 1
}

// Returns the card's log, and whether it ends in a torn mark where its blank should be.
fn find_log(current: Root) -> (Journal, Bool) {
  var journal = journal_at_checkpoint(current)
  is_torn = journal.recover()
  (journal, is_torn)
}

// The journal that recovery starts from.
fn journal_at_checkpoint(current: Root) -> Journal {
  at = current.saved.at
  saved = checkpoint.decode(Card.read(at, checkpoint.size)) else fail Problem.damaged(at)
  end = current.ring.place_of(saved.end) else fail Problem.damaged(at)
  if saved.entry_count < current.released_count { fail Problem.damaged(at) }
  Journal.from(saved, current, end)
}

internal fn current_root() -> Root {
  card_size = Card.size()
  if card_size <= layout.older_log_start { fail Problem.card_too_small }

  header = Card.read(0, layout.header_size)
  side = Side.selected_by(header[selector_at])
  var is_formatted = header[formatted_at] != blank
  if is_formatted and header[signature_at..selector_at] != signature {
    if header[signature_at..selector_at] == layout.older_signature {
      return Root.of_older_card(side, card_size)
    }

    if not is_zeroed(header) { fail Problem.not_a_log }
    is_formatted = false
  }

  if card_size < min_card_size { fail Problem.card_too_small }
  if not is_formatted { fail Problem.not_formatted }
  root.decode(Card.read(side.at, layout.root_size), side, card_size)
    else fail Problem.damaged(side.at)
}

// Whether the card that has this header looks like a new one that's all zeros. The first byte
// doesn't count, since a cut in formatting may have torn it. A log's first slot is never all zeros,
// so one whose header was wiped isn't formatted over. Reading much more would pass `open`'s limit.
fn is_zeroed(header: [u8]) -> Bool {
  require header.size == layout.header_size

  header[signature_at..] == [u8(0); layout.header_size - signature_at]
    and Card.read(Slot.first.at, checkpoint.size) == [u8(0); checkpoint.size]
}

// Replays the records after the checkpoint. It reads no further than the limit, and the one byte
// after that which says that the log has ended. Returns whether that byte is a torn mark.
fn Journal.recover(edit self) -> Bool {
  require @replay == Replay {}
  claim Ring.read.calls.size <= 1
  claim before Ring.read(_, place, size) { place == old @end and size <= old @replay_limit + 1 }

  @add_records(@root.ring.read(@end, min(@replay_limit + 1, @root.ring.size() - @end)))
}

// Adds the records that start these bytes. Returns whether they end at a torn mark, and not a
// blank.
fn Journal.add_records(edit self, bytes: [u8]) -> Bool fails Problem {
  proved require @tail.is_empty()
    and 1 <= bytes.size <= min(@replay_limit + 1, @root.ring.size() - @end)
  claim @root == old @root and @end == old @end + @tail.size
  claim if succeeds {
    @tail.size < bytes.size and result == (bytes[@tail.size] != blank)
  }

  // Whatever entries the bytes hold, it finds just those, even if a torn one follows them.
  claim every all: Recent {
    every pending: List<u8> {
      if all.saved == old @recent.saved and all.is_in(bytes, pending) {
        succeeds and @recent == all
      }
    }
  } by {
    if bytes[@tail.size] == blank {
      stops_at_blank(@recent, all, bytes, pending)
    } else {
      goes_on_past_mark(@recent, all, bytes, pending)
    }
  }

  // The next two say the same in the terms that proved.stet needs, of a whole card.
  claim if fails { recent.is_damaged(old @recent.saved, bytes) }
  claim every history: History {
    every card: List<u8> {
      every pending: List<u8> {
        if history.is_left_on(card, pending)
            and history.root == @root
            and history.log().recent.saved == old @recent.saved
            and bytes == history.recovery_bytes(card) {
          succeeds and @is_for(history) and result == (card[history.log().end_address()] != blank)
        }
      }
    }
  } by {
    card_lemmas.recovery_reads_enough(history, card, pending)
  }

  var entry = List<u8>()
  while bytes[@tail.size] != blank {
    invariant @recent.saved == old @recent.saved
      and @root == old @root
      and @end == old @end + @tail.size
    invariant @tail.size < bytes.size and @tail == bytes[..@tail.size]
    decreases bytes.size - @tail.size

    rest = bytes[@tail.size..]
    found = record.decode(
      @model,
      rest[..rest.size - 1],
      @replay_limit - @replay.text_bytes,
      edit entry,
    ) else fail Problem.damaged(@end_address())

    if not found.has_right_mark {
      if rest[found.size] != blank { fail Problem.damaged(@end_address()) }
      return true
    }

    if @entry_count == max_count { fail Problem.damaged(@end_address()) }
    @add(rest[..found.size], entry)
  }

  false
}

// Adds an entry. Returning acknowledges it: from then on it survives any cut. If the card fails
// first, the next `open` finds either the whole entry or none of it, and `entry_count` says which.
pub fn Journal.append(edit self, entry: [u8]) fails Problem | Fault uses Card {
  spec mark_at = old @end_address()

  // It never writes over a kept entry, the current root, its checkpoints or the format's header.
  claim before Card.write(at, bytes) {
    (old @root.ring).is_past(old @end, at, bytes.size) or (old @root).can_spare(at, bytes.size)
  }

  // The write that commits an entry is of one byte, and comes after all that it depends on.
  claim before Card.write(at, bytes) {
    if at == mark_at or at == selector_at {
      bytes.size == 1 and any Ring.write(_, place, _) returned _ { place == old @end + 1 }
    }
  }

  claim before Card.write(at, _) {
    if at == selector_at { has_filled_spares(old @root) }
  }

  // An entry is only acknowledged after that write.
  claim if succeeds {
    @entry_count == old @entry_count + 1
      and last Card.write(at, _) returned _
      and (at == mark_at or at == selector_at)
  }

  // Each entry counts in full toward the replay, unless the model was saved after it.
  claim if succeeds {
    if @root != old @root {
      @replay == Replay {} and last Card.write(at, _) returned _ and at == selector_at
    } else {
      @replay.text_bytes == old @replay.text_bytes + entry.size
        and @replay.card_bytes == old @replay.card_bytes + @end - old @end
    }
  }

  // An entry that's refused leaves the card as it was, and no failure changes what's been learned.
  claim if fails Problem { Card.write never called }
  claim if fails {
    @model == old @model and @end == old @end and @entry_count == old @entry_count
  }

  @check_writable()
  if @entry_count == max_count { fail Problem.full }

  record.encode(@model, entry, edit @buffer)
  if @buffer.size - 1 <= @replay_limit - @replay.card_bytes
      and entry.size <= @replay_limit - @replay.text_bytes {
    @append_by_mark(entry)
  } else {
    @append_by_saving(entry)
  }
}

spec fn has_filled_spares(current: Root) -> Bool {
  Card.write(current.spare().at) returned _ and Card.write(current.side.other().at) returned _
}

fn Journal.check_writable(self) {
  if not @is_current() { fail Problem.stale }
  if @root.is_of_older_card() { fail Problem.older_card }
}

// Whether `open` would give this very journal. A write that failed may still have committed its
// change, another Journal may have made one, or the card may have been formatted again. A new log
// can match the old one in all but one record, so nothing less than all that `open` reads will do.
internal fn Journal.is_current(self) -> Bool {
  claim bytes_read() <= most_to_read(@replay_limit)

  current = current_root() catch Problem(_) { return false }
  if current != @root or Card.read(current.saved.at, checkpoint.size) != @saved { return false }
  found = @root.ring.read(@end - @tail.size, @tail.size + 1)
  found[..@tail.size] == @tail and found[@tail.size] == blank
}

// The mark goes last, over the blank that has hidden the rest of the record until then.
fn Journal.append_by_mark(edit self, entry: [u8]) {
  proved require @buffer == record_of(@model, entry) + [blank] and @entry_count < max_count
  proved require @replay.card_bytes + @buffer.size - 1 <= @replay_limit
  proved require @replay.text_bytes + entry.size <= @replay_limit

  if @buffer.size - 1 > @free_bytes() { fail Problem.full }

  @root.ring.write(@end + 1, @buffer[1..])
  write_and_check(@end_address(), @buffer[..1])

  // Passing our own field to `add` would copy it.
  buffer = replace(edit @buffer, [])
  @add(buffer[..buffer.size - 1], entry)
  @buffer = buffer
}

// The blank stays in front of the record for good, so recovery from the old checkpoint stops short
// of it, and the new checkpoint starts after it. So it's never replayed, however long it is.
fn Journal.append_by_saving(edit self, entry: [u8]) {
  proved require @buffer == record_of(@model, entry) + [blank] and @entry_count < max_count

  if @buffer.size > @free_bytes() { fail Problem.full }

  saved = @saved_after(entry)
  @root.ring.write(@end + 1, @buffer)
  next = @root.after_save()
  save(saved, next.saved, next)
  self = Journal.from(saved, next, @end + @buffer.size)
}

// The checkpoint that commits the entry whose record is in the buffer.
fn Journal.saved_after(self, entry: [u8]) -> Checkpoint {
  proved require @buffer == record_of(@model, entry) + [blank]
  proved require @buffer.size <= @free_bytes() and @entry_count < max_count
  claim result.point() == @recent.saved_after(entry, @root.ring.address_of(@end + @buffer.size))

  var saved = Checkpoint {
    replay_limit: @replay_limit,
    end: @root.ring.address(@end + @buffer.size),
    entry_count: @entry_count + 1,
    model: @model,
  }

  saved.model.learn(entry)
  saved
}

fn Journal.add(edit self, bytes: [u8], entry: [u8]) {
  proved require bytes == record_of(@model, entry)
  proved require bytes.size <= @free_bytes() and @entry_count < max_count
  proved require @replay.card_bytes + bytes.size <= @replay_limit
  proved require @replay.text_bytes + entry.size <= @replay_limit
  claim @recent == (old @recent).plus(entry)

  @recent = proof_only(@recent.plus(entry))
  @model.learn(entry)
  @tail.extend(bytes)
  @replay.card_bytes += bytes.size
  @replay.text_bytes += entry.size
  @entry_count += 1
  @end += bytes.size
}

// Releases every entry up to and including this number, so that its room can be used again.
// Returning acknowledges that. If the card fails first, the next `open` finds either all of them
// released or none, and `released_count` says which. Asking again is safe.
pub fn Journal.release(edit self, through: Int) fails Problem | Fault uses Card {
  // It needs no room, and writes over nothing that the log uses. The selector goes last.
  claim before Card.write(at, bytes) { (old @root).can_spare(at, bytes.size) }
  claim before Card.write(at, _) {
    if at == selector_at { has_filled_spares(old @root) }
  }

  // A release is only acknowledged after that write, unless it had been made already.
  claim if succeeds and through > old @released_count {
    @released_count == through and last Card.write(at, _) returned _ and at == selector_at
  }

  claim if fails Problem or through <= old @released_count { Card.write never called }
  claim if fails or through <= old @released_count { identical(self, old self) }

  // It forgets nothing.
  claim @model == old @model and @entry_count == old @entry_count

  @check_writable()
  if through > @entry_count { fail Problem.no_such_entry }
  if through <= @released_count { return }

  (base, next) = @after_release(@reader(), through)
  save(base, next.root.base, next.root)
  self = next
}

// Returns the checkpoint just after the entry `through`, and the journal that starts there.
fn Journal.after_release(self, take reader: Reader, through: Count) -> (Checkpoint, Journal)
    fails Problem {
  proved require reader.size() == @end and reader.entry_count == 0
  proved require @released_count < through <= @entry_count
  claim if succeeds {
    result.1.root.side == @root.side.other() and result.1.root.base == @root.spare()
  }

  claim every history: History {
    if @is_for(history) and reader.has_read(history, 0) {
      succeeds
        and result.1.is_for(history.release(through))
        and result.0.point() == history.release(through).log().base_point()
    }
  } by {
    release_finds_the_rest(self, history, through)
  }

  spec first = reader
  while @released_count + reader.entry_count < through {
    invariant reader.size() == @end and @released_count + reader.entry_count <= through
    invariant every history: History {
      if first.has_read(history, 0) { reader.has_read(history, reader.entry_count) }
    }

    decreases reader.bytes_left()

    if reader.next() is not :entry { fail Problem.damaged(@root.ring.address(reader.at)) }
  }

  base = Checkpoint {
    replay_limit: @replay_limit,
    end: @root.ring.address(reader.at),
    entry_count: through,
    model: reader.model,
  }

  // Recovery can't start among the released records, since their room will be used again.
  saved = checkpoint.decode(@saved) else never
  saved_at = @end - @tail.size
  keeps_saved = through < saved.entry_count
  if keeps_saved != (reader.at < saved_at) { fail Problem.damaged(@root.ring.oldest) }

  next_root = @root.after_release(through, base.end, keeps_saved)
  start = max(saved_at, reader.at)
  var next = Journal.from(if keeps_saved { saved } else { base }, next_root, start - reader.at)

  // A damaged record can pass for a good one, and recovery mustn't start from what that taught.
  _ = next.add_records(@tail[start - saved_at..] + [blank])
  if next.model != @model or next.entry_count != @entry_count or next.end != @end - reader.at {
    fail Problem.damaged(@root.ring.oldest)
  }

  (base, next)
}

// Sets a new limit, toward which the entries since the last save still count. Returning
// acknowledges it. If the card fails first, the next `open` finds either the old limit or the new,
// and `replay_limit` says which. Setting the limit that the log already has writes nothing.
pub fn Journal.set_replay_limit(edit self, replay_limit: Offset) fails Problem | Fault uses Card {
  // It needs no room, and writes over nothing that the log uses. The selector goes last.
  claim before Card.write(at, bytes) { (old @root).can_spare(at, bytes.size) }
  claim before Card.write(at, _) {
    if at == selector_at { has_filled_spares(old @root) }
  }

  // A new limit is only acknowledged after that write.
  claim if succeeds and replay_limit != old @replay_limit {
    @replay_limit == replay_limit and last Card.write(at, _) returned _ and at == selector_at
  }

  claim if fails Problem or replay_limit == old @replay_limit { Card.write never called }
  claim if fails or replay_limit == old @replay_limit { identical(self, old self) }

  // It forgets nothing, and takes no room.
  claim @model == old @model and @entry_count == old @entry_count
  claim @released_count == old @released_count and @free_bytes() == (old self).free_bytes()

  @check_writable()
  if replay_limit == @replay_limit { return }

  saved = @saved_with_limit(replay_limit)
  next = @root.after_save()
  save(saved, next.saved, next)
  if @replay.is_within(replay_limit) {
    @replay_limit = replay_limit
    @root = next
    @saved = checkpoint.encode(saved)
    @recent = proof_only(@recent.with_limit(replay_limit))
  } else {
    self = Journal.from(saved, next, @end)
  }
}

fn Replay.is_within(self, limit: Offset) -> Bool { @card_bytes <= limit and @text_bytes <= limit }

// The checkpoint that commits a change of limit.
fn Journal.saved_with_limit(self, replay_limit: Offset) -> Checkpoint {
  claim every history: History {
    if @is_for(history) {
      result.point() == history.with_limit(replay_limit).log().recent.saved
    }
  }

  // Recovery still starts where it did, if it can.
  if @replay.is_within(replay_limit) {
    saved = checkpoint.decode(@saved) else never
    return Checkpoint { ..saved, replay_limit }
  }

  // Otherwise it starts from the log's end. There's no record to hide until the selector is
  // written, so this save takes no blank as an append's does.
  Checkpoint { replay_limit, end: @end_address(), entry_count: @entry_count, model: @model }
}

// How many bytes of the card are left. An entry typically takes fewer than its own size, but
// unfamiliar text can take 2.5 times as many, rounded up, and 5 more.
pub fn Journal.free_bytes(self) -> Offset { @root.ring.size() - @end - 1 }

// Calls visit with each kept entry, oldest first, and stops at the first call that fails.
pub fn Journal.each<E>(self, visit: fn([u8]) fails E) fails E | Problem | Fault uses Card {
  claim never uses Card.write except [visit]

  @each_from(@released_count + 1, (_, entry) => visit(entry))
}

// The same for the entries from the number `first` on, each with its number.
pub fn Journal.each_from<E>(self, first: Int, visit: fn(Int, [u8]) fails E)
    fails E | Problem | Fault uses Card {
  claim never uses Card.write except [visit]

  @check_readable(first)
  if first > @entry_count { return }
  @visit_from(first, visit)
}

// Visits the kept entries of a log that may not open, oldest first, each with its number. If it
// meets damage it fails with :damaged, having visited those before it.
pub fn salvage<E>(visit: fn(Int, [u8]) fails E) fails E | Problem | Fault uses Card {
  claim never uses Card.write except [visit]

  // A recovery that fails leaves the journal of all the entries before the damaged one.
  var journal = journal_at_checkpoint(current_root()), damage: Problem? = none
  _ = journal.recover() catch Problem(problem) { damage = problem }
  journal.visit_from(journal.released_count + 1, visit)
  if damage is some(problem) { fail problem }
}

fn Journal.visit_from<E>(self, first: Int, visit: fn(Int, [u8]) fails E) fails E | Problem | Fault {
  var reader = @reader()
  while @read_next(edit reader) {
    decreases reader.bytes_left()

    number = @released_count + reader.entry_count
    if number >= first { visit(number, reader.entry) }
  }
}

// Returns all the kept entries, oldest first.
pub fn Journal.entries(self) -> List<List<u8>> fails Problem | Fault uses Card {
  claim never uses Card.write

  // Whatever the card holds now, they're as many as the journal knows of, and teach the same model.
  claim if succeeds {
    any Journal.base_model returned base { @has_learned(base, result) }
  }

  if @was_dropped() { fail Problem.stale }
  @read_all(@reader())
}

// Returns the entries from the number `first` on, each with its number.
pub fn Journal.entries_from(self, first: Int) -> List<Numbered> fails Problem | Fault uses Card {
  claim never uses Card.write

  @check_readable(first)
  if first > @entry_count { return [] }
  var kept = @read_all(@reader())
  with_numbers(first, kept.split_off(first - @released_count - 1))
}

fn with_numbers(first: Count, take entries: List<List<u8>>) -> List<Numbered> {
  claim result.size == entries.size
  claim every at, found in result { found.number == first + at and found.entry == entries[at] }

  var numbered = List<Numbered>()
  for at, entry in take entries { numbered.push(Numbered { number: first + at, entry }) }
  numbered
}

// Returns the entries after the bookmark, each with its own. It fails with :other_log if this log
// wouldn't have given that bookmark, since its numbers then stand for other entries.
pub fn Journal.entries_after(self, bookmark: Bookmark) -> List<Bookmarked> fails Problem | Fault
    uses Card {
  claim never uses Card.write

  // A journal that has fallen behind would take a later bookmark of its own log for another's.
  if not @is_current() { fail Problem.stale }
  if bookmark.number < @released_count { fail Problem.released }
  if bookmark.number > @entry_count { fail Problem.other_log }
  @read_after(@reader(), bookmark)
}

fn Journal.read_after(self, take reader: Reader, bookmark: Bookmark) -> List<Bookmarked>
    fails Problem {
  proved require reader.size() == @end and reader.has_learned([])
  proved require @released_count <= bookmark.number <= @entry_count
  claim every history: History {
    if @is_for(history) and reader.has_read(history, 0) {
      if bookmark.is_in(history) {
        succeeds and is_rest_of(history, bookmark.number, result)
      } else {
        fails Problem.other_log
      }
    }
  } by {
    spec all = history.entries()
    stream.learning_carries_on(history.stream, @released_count, all.size)
    stream.learning_carries_on(history.stream, @released_count, bookmark.number)
  }

  var model = copy reader.model
  var seen = @read_all(reader)
  unseen = seen.split_off(bookmark.number - @released_count)
  spec base = model
  for at, entry in seen {
    invariant model == model_after(base, seen[..at])

    model.learn(entry)
  }

  if Bookmark.after(bookmark.number, model) != bookmark { fail Problem.other_log }
  with_bookmarks(bookmark.number, model, unseen)
}

// Whether these are all the entries after the first `count`, each with its own bookmark.
internal spec fn is_rest_of(history: History, count: Count, found: [Bookmarked]) -> Bool {
  count + found.size == history.entries().size and every at, item in found {
    item.entry == history.entries()[count + at]
      and item.bookmark.number == count + at + 1
      and item.bookmark.is_in(history)
  }
}

// The entries come after `count` others, which taught the model `learned`.
fn with_bookmarks(count: Count, learned: Model, take entries: List<List<u8>>) -> List<Bookmarked> {
  proved require count + entries.size <= max_count
  claim every history: History {
    if count <= history.entries().size
        and entries == history.entries()[count..]
        and learned == history.stream.model_at(count) {
      is_rest_of(history, count, result)
    }
  } by {
    prove every at in 0..entries.size {
      model_after(learned, entries[..at + 1]) == history.stream.model_at(count + at + 1)
    }
  }

  var found = List<Bookmarked>(), model = copy learned
  for at, entry in take entries {
    invariant found.size == at and model == model_after(learned, (old entries)[..at])
    invariant every index, item in found {
      item.entry == (old entries)[index]
        and item.bookmark.number == count + index + 1
        and item.bookmark.checksum == checksum_of(model_after(learned, (old entries)[..index + 1]))
    }

    model.learn(entry)
    found.push(Bookmarked { entry, bookmark: Bookmark.after(count + at + 1, model) })
  }

  found
}

// The bookmark just before the oldest kept entry, for a collector that has to start again.
pub fn Journal.oldest_bookmark(self) -> Bookmark fails Problem | Fault uses Card {
  claim never uses Card.write

  if not @is_current() { fail Problem.stale }
  Bookmark.after(@released_count, @base_model())
}

// A reader may start one past the newest entry, and then finds nothing.
fn Journal.check_readable(self, first: Int) {
  if @was_dropped() { fail Problem.stale }
  if not (1 <= first <= @entry_count + 1) { fail Problem.no_such_entry }
  if first <= @released_count { fail Problem.released }
}

internal fn Journal.reader(self) -> Reader { Reader.new(@base_model(), @root.ring.read(0, @end)) }

// The model that has learned just the released entries.
fn Journal.base_model(self) -> Model {
  claim if @released_count == 0 { succeeds and result == Model {} }

  if @released_count == 0 { return Model {} }
  at = @root.base.at
  base = checkpoint.decode(Card.read(at, checkpoint.size)) else fail Problem.damaged(at)
  if base.entry_count != @released_count { fail Problem.damaged(at) }
  base.model
}

// Whether these entries would give it just the count and the model that it has.
spec fn Journal.has_learned(self, base: Model, entries: [List<u8>]) -> Bool {
  @released_count + entries.size == @entry_count and model_after(base, entries) == @model
}

fn Journal.read_all(self, take reader: Reader) -> List<List<u8>> fails Problem {
  proved require reader.size() == @end and reader.has_learned([])
  claim if succeeds { @has_learned(reader.base, result) }
  claim every history: History {
    if reader.has_read(history, 0) and @has_learned(reader.base, history.kept()) {
      succeeds and result == history.kept()
    }
  }

  spec start = reader
  var entries = List<List<u8>>()
  while @read_next(edit reader) {
    invariant reader.size() == @end and reader.base == start.base and reader.has_learned(entries)
    invariant every history: History {
      if start.has_read(history, 0) {
        entries.is_prefix_of(history.kept()) and reader.has_read(history, entries.size)
      }
    }

    decreases reader.bytes_left()

    entries.push(reader.entry)
  }

  entries
}

// Returns false at the log's end.
fn Journal.read_next(self, edit reader: Reader) -> Bool {
  proved require reader.size() == @end

  match reader.next() {
    :entry => true
    :end if @released_count + reader.entry_count == @entry_count and reader.model == @model => false
    // Each record was good, but they aren't the ones that this journal knows of.
    :end => fail Problem.damaged(@root.ring.oldest)
    :no_record => fail Problem.damaged(@root.ring.address(reader.at))
  }
}

// Whether a format or another journal's release has dropped any of this journal's entries. Damage
// that recovery would report is left for the reading to find, so that the entries before it can
// still be read.
fn Journal.was_dropped(self) -> Bool {
  if @is_current() { return false }
  current = current_root() catch Problem(_) { return true }
  if current.ring != @root.ring or current.released_count != @released_count { return true }
  (latest, _) = find_log(current) catch Problem(_) { return false }

  // A format leaves the old records past the new log's end.
  if latest.end < @end { return true }

  // The card's log is either this one with more entries, or another. Only its records can say.
  if @root.ring.read(@end - @tail.size, @tail.size) != @tail { return true }
  not @reads_to_end(@reader() catch Problem(_) { return true })
}

fn Journal.reads_to_end(self, take reader: Reader) -> Bool {
  proved require reader.size() == @end
  claim every history: History {
    if reader.has_read(history, 0) and @has_learned(reader.base, history.kept()) { result }
  }

  spec start = reader
  while @read_next(edit reader) catch Problem(_) { return false } {
    invariant every history: History {
      if start.has_read(history, 0) { reader.has_read(history, reader.entry_count) }
    }

    decreases reader.bytes_left()
  }

  true
}
