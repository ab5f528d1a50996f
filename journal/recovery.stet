// Opens a log: finds its root and its checkpoint, and replays the records after that.
part of cutlog

// Opens the card's log, and recovers from a cut if there was one.
pub fn open() -> Journal fails Problem | Fault uses Card {
  // All that it may write is one blank, at the end of the log that it found, over a torn mark.
  claim Card.write.calls.size <= 1
  claim before Card.write(at, bytes) {
    bytes == [blank]
      and any find_log(_) returned found { found.is_torn and at == found.journal.end_address() }
  }

  claim if succeeds {
    every Card.write(at, _) returned _ { at == result.end_address() }
  }

  claim if fails Problem { Card.write never called }

  claim if succeeds { bytes_read() <= most_to_read(result.replay_limit) }

  FoundLog { journal, is_torn } = find_log(current_root())

  // The cut tore the last mark, so that entry was never acknowledged. This write isn't checked,
  // since the entries can be read even if it isn't kept. The journal is then stale for any change.
  if is_torn { Card.write(journal.end_address(), [blank]) }
  journal
}

spec fn bytes_read() -> Int { Card.read.calls.sum(call => call.args.size) }

// The header, a root, a checkpoint, and no more of the records than the limit and one byte.
spec fn most_to_read(replay_limit: Int) -> Int {
  layout.header_size + layout.root_size + checkpoint.size + replay_limit + 1
}

// The card's log, and whether it ends in a torn mark where its blank should be.
unique type FoundLog { journal: Journal, is_torn: Bool }

fn find_log(current: Root) -> FoundLog {
  var journal = journal_at_checkpoint(current)
  is_torn = journal.recover()
  FoundLog { journal, is_torn }
}

// The journal that recovery starts from.
fn journal_at_checkpoint(current: Root) -> Journal {
  at = current.recovery_slot.at
  saved = checkpoint.decode(Card.read(at, checkpoint.size)) else fail Problem.damaged(at)
  end_place = current.ring.place_of(saved.end_address) else fail Problem.damaged(at)
  if saved.entry_count < current.released_count { fail Problem.damaged(at) }
  Journal.from(saved, current, end_place)
}

internal fn current_root() -> Root {
  card_size = Card.size()
  if card_size <= layout.older_log_start { fail Problem.card_too_small }

  header = Card.read(0, layout.header_size)
  side = Side.selected_by(header[selector_at])
  match contents_of(header) {
    :older_log => Root.of_older_card(side, card_size)
    :other_data => fail Problem.not_a_log
    :nothing | :log if card_size < min_card_size => fail Problem.card_too_small
    :nothing => fail Problem.not_formatted
    :log => root.decode(Card.read(side.at, layout.root_size), side, card_size)
      else fail Problem.damaged(side.at)
  }
}

// What a card holds, going by its first bytes.
type Contents = nothing | log | older_log | other_data

fn contents_of(header: [u8]) -> Contents {
  require header.size == layout.header_size

  if header[formatted_at] == blank { return :nothing }
  if header[signature_at..selector_at] == signature { return :log }
  if header[signature_at..selector_at] == layout.older_signature { return :older_log }
  if is_zeroed(header) { :nothing } else { :other_data }
}

// Whether the card that has this header looks like a new one that's all zeros. The first byte
// doesn't count, since a cut in formatting may have torn it. A log's first slot is never all zeros,
// so one whose header was wiped isn't formatted over. Reading much more would pass `open`'s limit.
fn is_zeroed(header: [u8]) -> Bool {
  require header.size == layout.header_size

  header[signature_at..] == [u8(0); layout.header_size - signature_at]
    and Card.read(Slot.first.at, checkpoint.size) == [u8(0); checkpoint.size]
}

// Replays the records after the checkpoint. It reads no further than the limit, and the one byte
// after that which says that the log has ended. Returns whether that byte is a torn mark.
fn Journal.recover(edit self) -> Bool {
  require @replay == Replay {}
  claim Ring.read.calls.size <= 1
  claim before Ring.read(_, place, size) {
    place == old @end_place and size <= old @replay_limit + 1
  }

  @add_records(@root.ring.read(@end_place, min(@replay_limit + 1, @root.ring.size() - @end_place)))
}

// Adds the records that start these bytes. Returns whether they end at a torn mark, and not a
// blank.
fn Journal.add_records(edit self, bytes: [u8]) -> Bool fails Problem {
  proved require @tail.is_empty()
    and 1 <= bytes.size <= min(@replay_limit + 1, @root.ring.size() - @end_place)
  claim @root == old @root and @end_place == old @end_place + @tail.size
  claim if succeeds {
    @tail.size < bytes.size and result == (bytes[@tail.size] != blank)
  }

  // Whatever entries the bytes hold, it finds just those, even if a torn one follows them.
  claim every all: Recent {
    every pending: List<u8> {
      if all.point == old @recent.point and all.is_in(bytes, pending) {
        succeeds and @recent == all
      }
    }
  } by {
    if bytes[@tail.size] == blank {
      stops_at_blank(@recent, all, bytes, pending)
    } else {
      goes_on_past_mark(@recent, all, bytes, pending)
    }
  }

  // The next two say the same in the terms that proved.stet needs, of a whole card.
  claim if fails { recent.is_damaged(old @recent.point, bytes) }
  claim every history: History {
    every card: List<u8> {
      every pending: List<u8> {
        if history.is_left_on(card, pending)
            and history.root == @root
            and history.log().recent.point == old @recent.point
            and bytes == history.recovery_bytes(card) {
          succeeds and @is_for(history) and result == (card[history.log().end_address()] != blank)
        }
      }
    }
  } by {
    card_lemmas.recovery_reads_enough(history, card, pending)
  }

  var entry = List<u8>()
  while bytes[@tail.size] != blank {
    invariant @recent.point == old @recent.point
      and @root == old @root
      and @end_place == old @end_place + @tail.size
    invariant @tail.size < bytes.size and @tail == bytes[..@tail.size]
    decreases bytes.size - @tail.size

    rest = bytes[@tail.size..]
    found = record.decode(
      @model,
      rest[..rest.size - 1],
      @replay_limit - @replay.text_bytes,
      edit entry,
    ) else fail Problem.damaged(@end_address())

    if not found.has_right_mark {
      if rest[found.size] != blank { fail Problem.damaged(@end_address()) }
      return true
    }

    if @entry_count == max_count { fail Problem.damaged(@end_address()) }
    @add(rest[..found.size], entry)
  }

  false
}
