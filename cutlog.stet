// A compressed log of short entries, for a very small card that can lose power at any byte.
//
// The card holds a header, and then the records end to end, and then a blank. Each change is first
// written where nothing reads it, and then takes effect by a write of one byte. Whatever a cut
// leaves in that byte means either "before" or "after", so no checksum has to catch a cut.

pub module

import ./card { Card, Fault, Offset, blank }
import ./coding/model { Model }
import ./coding/record

// The first byte is blank until the card has been formatted.
const formatted_at = 0
const signature: [u8] = "CUT1"
const log_start = 5

// The smallest card that can be formatted. It has no room for any entries.
pub const min_card_size = log_start + 1

pub type Problem = not_formatted | not_a_log | card_too_small | full | damaged(Offset)

pub Problem is Shown {
  fn text(self) -> Text {
    match self {
      :not_formatted => "the card hasn't been formatted"
      :not_a_log => "the card holds something other than a log"
      :card_too_small => "a log needs a card of at least {min_card_size} bytes"
      :full => "the card has no room for the entry"
      :damaged(at) => "the card is damaged, in the part that starts at byte {at}"
    }
  }
}

// An open log. It can't be copied, since a copy would fall behind the card.
pub unique type Journal {
  pub readonly entry_count: Size = 0,
  card_size: Offset,
  end: Offset = log_start,  // This is where the blank after the last record is.
  model: Model = Model {},
  buffer: List<u8> = [],
}

// Starts an empty log, in place of whatever the card holds. If the power is cut, the card is left
// as it was, or not formatted, or with the empty log.
pub fn format() -> Journal fails Problem | Fault uses Card {
  card_size = Card.size()
  if card_size < min_card_size { fail Problem.card_too_small }

  Card.write(formatted_at, [blank])
  Card.write(formatted_at + 1, concat([signature, [blank]]))
  Card.write(formatted_at, [0])
  Journal { card_size }
}

// Opens the card's log, and recovers from a cut if there was one.
pub fn open() -> Journal fails Problem | Fault uses Card {
  card_size = Card.size()
  if card_size < min_card_size { fail Problem.card_too_small }
  header = Card.read(0, log_start)
  if header[formatted_at] == blank { fail Problem.not_formatted }
  if not header[formatted_at + 1..].starts_with(signature) { fail Problem.not_a_log }

  var journal = Journal { card_size }
  journal.recover()
  journal
}

fn Journal.recover(edit self) {
  tail = Card.read(@end, @card_size - @end)
  var at = 0, entry = List<u8>()
  while tail[at] != blank {
    found = record.decode(@model, tail[at..tail.size - 1], Size.max_items(), edit entry)
      else fail Problem.damaged(@end)

    if not found.has_right_mark {
      if tail[at + found.size] != blank { fail Problem.damaged(@end) }

      // The cut tore the last mark, so that entry was never acknowledged.
      Card.write(@end, [blank])
      return
    }

    @add(entry, found.size)
    at += found.size
  }
}

// Adds an entry. Returning acknowledges it: from then on it survives any cut. If the card fails
// first, the next `open` finds either the whole entry or none of it, and `entry_count` says which.
pub fn Journal.append(edit self, entry: [u8]) fails Problem | Fault uses Card {
  record.encode(@model, entry, edit @buffer)
  if @buffer.size > @card_size - @end { fail Problem.full }

  // The mark goes last, over the blank that has hidden the rest until then.
  Card.write(@end + 1, @buffer[1..])
  Card.write(@end, @buffer[..1])
  @add(entry, @buffer.size - 1)
}

fn Journal.add(edit self, entry: [u8], record_size: Size) {
  @model.learn(entry)
  @entry_count += 1
  @end += record_size
}

// How many bytes of the card are left. An entry typically takes fewer than its own size.
pub fn Journal.free_bytes(self) -> Offset { @card_size - @end - 1 }

// Calls visit with each entry, oldest first, and stops at the first call that fails.
pub fn Journal.each<E>(self, visit: fn([u8]) fails E) fails E | Problem | Fault uses Card {
  records = Card.read(log_start, @end - log_start)
  var at = 0, model = Model {}, entry = List<u8>()
  while at < records.size {
    found = record.decode(model, records[at..], Size.max_items(), edit entry)
      else fail Problem.damaged(log_start + at)

    if not found.has_right_mark { fail Problem.damaged(log_start + at) }
    visit(entry)
    model.learn(entry)
    at += found.size
  }
}

// Returns all the entries, oldest first.
pub fn Journal.entries(self) -> List<List<u8>> fails Problem | Fault uses Card {
  var entries = List<List<u8>>()
  @each(entry => entries.push(copy entry))
  entries
}
