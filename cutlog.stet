// A compressed log of short entries, for a very small card that can lose power at any byte.
//
// Each change is first written where nothing reads it, and then takes effect by a write of one
// byte. Whatever a cut leaves in that byte means either "before" or "after", so no checksum has to
// catch a cut. For most entries that byte is the record's mark. For one that would take recovery
// past its limit, it's the selector, which switches to a model that was saved after the entry. A
// release is committed by the selector too, once it has saved the model that the kept entries need.
// So is a change of limit, since the limit is kept with the saved model.
//
// This file has the journal, and what its jobs share. Each job has a part of its own in journal/.

pub module

part journal/formatting, journal/recovery, journal/staleness
part journal/appending, journal/releasing, journal/changing_limit
part journal/reading, journal/collecting, journal/salvaging
part proofs/lemmas/replaying, proofs/lemmas/staleness

// Every index and sum has to be proved, here and in the modules that this imports.
must only panic explicitly

import crc
import ./card { Card, Fault, Offset, blank, write_and_check }
import ./coding/checkpoint { Checkpoint, max_count }
import ./coding/layout { Side, Slot, formatted_at, log_start, selector_at, signature, signature_at }
import ./coding/model { Model }
import ./coding/range_coder { has_no_code }
import ./coding/reader { Reader }
import ./coding/record { mark, record_of }
import ./coding/ring { Ring }
import ./coding/root { Root }
import ./proofs/lemmas/card_lemmas
import ./proofs/lemmas/unique_codes { starts_with_code }
import ./proofs/terms/history { History, release_shortens_replay }
import ./proofs/terms/recent { Recent, model_after }
import ./proofs/terms/stream

pub type Count = checkpoint.Count

// The smallest card that can be formatted. It has no room for any entries.
pub const min_card_size = log_start + 1

pub type Problem =
  | not_formatted
  | not_a_log
  | card_too_small
  | older_card
  | full
  | stale
  | released
  | no_such_entry
  | other_log
  | damaged(Offset)

pub Problem is Shown {
  fn text(self) -> Text {
    match self {
      :not_formatted => "the card hasn't been formatted"
      :not_a_log => "the card holds something other than a log"
      :card_too_small => "a log needs a card of at least {min_card_size} bytes"
      :older_card => "an older version wrote the card, so it can only be read or formatted"
      :full => "the card has no room, or no number, for the entry"
      :stale => "the log has changed since it was opened, so it has to be opened again"
      :released => "that entry has been released"
      :no_such_entry => "no entry has that number"
      :other_log => "the log isn't the one that the bookmark came from"
      :damaged(at) => "the card is damaged, in the part that starts at byte {at}"
    }
  }
}

// The entries since the model was last saved, by their size on the card and their size as text.
pub data Replay { card_bytes: Size = 0, text_bytes: Size = 0 }

// An open log. It can't be copied, since a copy would fall behind the card.
pub unique type Journal {
  pub readonly replay_limit: Offset,
  // What recovery would replay now. Just after `open`, that's what it did replay.
  pub readonly replay: Replay = Replay {},
  // This counts every entry since the format, so it's also the number of the newest.
  pub readonly entry_count: Count,
  pub readonly released_count: Count,
  root: Root,
  end_place: Offset,  // This is where the ring has the blank after the last record.
  model: Model,
  // These two are a copy of what recovery would read: the checkpoint, and the records after it.
  checkpoint_bytes: [u8; checkpoint.size],
  tail: List<u8> = [],
  buffer: List<u8> = [],
  recent: ProofOnly<Recent>,  // This is what those two stand for.
}
  // The model is saved often enough that what's left to replay is always within the limit.
  claim @replay.card_bytes <= @replay_limit and @replay.text_bytes <= @replay_limit
  claim @tail.size <= @end_place < @root.ring.size()
  claim @tail.size == @replay.card_bytes
  claim @released_count == @root.released_count <= @recent.point.entry_count
  // All that it knows follows from its checkpoint and the entries since, however it was made.
  claim checkpoint.holds(@checkpoint_bytes, @recent.point) and @tail == @recent.records()
  claim @replay_limit == @recent.point.replay_limit and @replay.text_bytes == @recent.text_size()
  claim @recent.point.end_address == @root.ring.address_of(@end_place - @tail.size)
  claim @model == @recent.model() and @entry_count == @recent.entry_count()

// Whether this is the journal of just these entries, with all that they taught the model.
internal spec fn Journal.is_for(self, history: History) -> Bool {
  @recent == history.log().recent
    and @root == history.root
    and @end_place == history.log().end_place()
}

// The journal of a log that ends at this checkpoint, which is at this place in the ring.
fn Journal.from(saved: Checkpoint, root: Root, end_place: Offset) -> Journal {
  proved require end_place < root.ring.size()
    and saved.end_address == root.ring.address_of(end_place)
  proved require root.released_count <= saved.entry_count
  claim result.recent == Recent { point: saved.point() }
  claim result.root == root and result.end_place == end_place

  Checkpoint { replay_limit, entry_count, model, .. } = saved
  Journal {
    replay_limit,
    entry_count,
    released_count: root.released_count,
    root,
    end_place,
    model,
    checkpoint_bytes: checkpoint.encode(saved),
    recent: proof_only(Recent { point: saved.point() }),
  }
}

fn Journal.end_address(self) -> Offset { @root.ring.address(@end_place) }

// How many bytes of the card are left. An entry typically takes fewer than its own size, but
// unfamiliar text can take 2.5 times as many, rounded up, and 5 more.
pub fn Journal.free_bytes(self) -> Offset { @root.ring.size() - @end_place - 1 }

// Takes in an entry whose record is on the card, as appending and recovery both do.
fn Journal.add(edit self, bytes: [u8], entry: [u8]) {
  proved require bytes == record_of(@model, entry)
  proved require bytes.size <= @free_bytes() and @entry_count < max_count
  proved require @replay.card_bytes + bytes.size <= @replay_limit
  proved require @replay.text_bytes + entry.size <= @replay_limit
  claim @recent == (old @recent).plus(entry)

  @recent = proof_only(@recent.plus(entry))
  @model.learn(entry)
  @tail.extend(bytes)
  @replay.card_bytes += bytes.size
  @replay.text_bytes += entry.size
  @entry_count += 1
  @end_place += bytes.size
}

// Fills a slot, writes a root that names it, and only then makes that root the current one.
fn save(saved: Checkpoint, slot: Slot, next: Root) {
  write_and_check(slot.at, checkpoint.encode(saved))
  write_and_check(next.side.at, root.encode(next))
  write_and_check(selector_at, [next.side.selector])
}

// Whether the first two writes of such a save have been made.
spec fn has_filled_spares(current: Root) -> Bool {
  Card.write(current.spare().at) returned _ and Card.write(current.side.other().at) returned _
}
