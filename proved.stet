// The log's main rules. Each function here makes one real call on a card whose power may be cut in
// any write, or which may silently not keep one. What one claims of the card is what the next
// requires, so they cover any run of calls and cuts. This file has no "pub module" line, so the
// package's users can't import it.
import ./card { Card, Fault, Offset, blank }
import ./coding/layout { formatted_at }
import ./coding/model { Model }
import ./coding/reader { Reader }
import ./coding/record { record_of }
import ./coding/root { Root }
import ./cutlog { Bookmark, Bookmarked, Journal, Numbered, Problem, min_card_size }
import ./proofs/lemmas/card_lemmas {
  has_base_checkpoint, has_hidden_record, has_recovery_checkpoint, has_recovery_checkpoint_after,
  has_switched, keeps_log,
}
import ./proofs/lemmas/code_size
import ./proofs/terms/fragile_card { FragileCard }
import ./proofs/terms/history { History }
import ./proofs/terms/recent { model_after }
import ./proofs/terms/stream

// The card may hold anything.
pub fn format(edit card: FragileCard, replay_limit: Offset) -> Journal fails Problem | Fault {
  spec empty = History.new(replay_limit, max(old card.bytes.size, min_card_size))
  claim never panics
  claim if succeeds { empty.is_on(card.bytes) and result.is_for(empty) }
  claim if old card.bytes.size >= min_card_size and card.has_power and old card.writes_left >= 7 {
    succeeds
  }

  // After a cut, the card says what it did before, or isn't formatted, or holds the empty log.
  claim card.bytes.size == old card.bytes.size
  claim says_the_same(old card.bytes, card.bytes)
    or card.bytes[formatted_at] == blank
    or empty.is_on(card.bytes)

  // So however often it's cut, a new card never comes to look like one that holds other data.
  claim if is_unformatted(old card.bytes) { is_unformatted(card.bytes) or empty.is_on(card.bytes) }

  proof unfold empty.log()
  with Card = edit card { cutlog.format(replay_limit) }
}

// This is the README's rule. It takes in a new card, whether that's all 0xff or all zeros.
spec fn is_unformatted(card: [u8]) -> Bool {
  card.size >= min_card_size and (card[0] == 0xff or every at in 1..=278 { card[at] == 0 })
}

// At most the byte that says "formatted" has changed, to another value that says so too.
spec fn says_the_same(before: [u8], after: [u8]) -> Bool {
  after == before
    or (after.size == before.size
      and before[formatted_at] != blank
      and after[formatted_at] != blank
      and after[formatted_at + 1..] == before[formatted_at + 1..])
}

// So a format that's cut in its first write leaves a log whole, unless it drops all of it.
pub proof fn log_stays(history: History, pending: List<u8>, before: [u8], after: [u8]) {
  require history.is_left_on(before, pending), says_the_same(before, after)
  claim history.is_left_on(after, pending)
}

// The card holds the history's entries, and a cut may have fallen in appending `pending`.
pub fn open(edit card: FragileCard, history: ProofOnly<History>, pending: List<u8>) -> Journal
    fails Problem | Fault {
  proved require history.is_left_on(card.bytes, pending)

  // Only another cut can stop it, and it finds just those entries, with their model.
  claim never fails Problem
  claim if old card.has_power and old card.writes_left >= 1 { succeeds }
  claim if history.is_on(old card.bytes) { card.bytes == old card.bytes }
  claim if succeeds { result.is_for(history) }

  // It clears a torn mark, unless the card doesn't keep that write.
  claim if succeeds and (old card.writes_left >= 1 or not card.is_worn) {
    history.is_on(card.bytes)
  }

  // A cut in recovery loses nothing. It may tear a torn mark to the right one.
  claim history.is_left_on(card.bytes, pending) or history.plus(pending).is_on(card.bytes) by {
    card_lemmas.clearing_decides(history, old card.bytes, card.bytes, pending)
  }

  proof card_lemmas.recovery_reads_enough(history, card.bytes, pending)
  prove if card.has_power { root_on(card) == history.root }
  with Card = edit card { cutlog.open() }
}

// The journal may be any at all, such as one from before a cut or a format.
pub fn append(
  edit card: FragileCard,
  edit journal: Journal,
  entry: List<u8>,
  history: ProofOnly<History>,
  pending: List<u8>,
) fails Problem | Fault {
  spec is_older = history.root.is_of_older_card()
  spec longer = history.plus(entry)
  spec is_ready = (old journal).is_for(history) and history.is_on(old card.bytes)
  proved require history.is_left_on(card.bytes, pending)

  // A cut leaves the earlier entries, and either the whole of this one or none of it.
  claim card.bytes == old card.bytes
      or history.is_left_on(card.bytes, entry)
      or longer.is_on(card.bytes) by {
    if is_ready {
      spec log = history.log()
      prove keeps_log(log, old card.bytes, card.bytes)
      prove card.bytes[log.end_address()] == blank or log.is_followed_on(card.bytes, entry)
      prove if has_switched(log, card.bytes) { has_hidden_record(log, card.bytes, entry) }
      prove if has_switched(log, card.bytes) {
        has_recovery_checkpoint_after(log, card.bytes, entry)
      }

      card_lemmas.append_decides(history, old card.bytes, card.bytes, entry)
    }
  }

  // An entry that's acknowledged is on the card, after all the earlier ones.
  claim if succeeds { longer.is_on(card.bytes) and journal.is_for(longer) }

  // A refusal changes nothing. It's only for a stale journal, an older card, or an entry that has
  // no room or no number.
  claim if fails Problem(_) { card.bytes == old card.bytes }
  claim if old card.has_power {
    (fails Problem.stale) == not is_ready
      and (fails Problem.older_card) == (is_ready and is_older)
      and (fails Problem.full) == (is_ready and not is_older and not longer.log().fits())
  }

  // Any other entry is accepted, if the power lasts.
  claim if is_ready
      and not is_older
      and longer.log().fits()
      and old card.has_power
      and old card.writes_left >= 5 {
    succeeds
  }

  proof cutlog.matches_just_when_current(journal, history, card.bytes, pending)
  prove if card.has_power { is_current_on(card, journal) == journal.matches(card.bytes) }
  with Card = edit card { journal.append(entry) }
}

// The journal may be any at all, and so may the number.
pub fn release(
  edit card: FragileCard,
  edit journal: Journal,
  through: Int,
  history: ProofOnly<History>,
  pending: List<u8>,
) fails Problem | Fault {
  spec is_older = history.root.is_of_older_card()
  spec is_ready = (old journal).is_for(history) and history.is_on(old card.bytes)
  spec is_due = is_ready and not is_older and history.can_release(through)
  proved require history.is_left_on(card.bytes, pending)

  // A cut leaves all of those entries released or none, and the others as they were.
  claim if is_due {
    history.is_on(card.bytes) or history.release(through).is_on(card.bytes)
  } by {
    spec log = history.log()
    prove keeps_log(log, old card.bytes, card.bytes) and card.bytes[log.end_address()] == blank
    prove if has_switched(log, card.bytes) {
      has_base_checkpoint(history.release(through).log(), card.bytes)
    }

    card_lemmas.release_decides(history, old card.bytes, card.bytes, through)
  }

  // A release that's acknowledged is on the card.
  claim if is_due and succeeds {
    history.release(through).is_on(card.bytes) and journal.is_for(history.release(through))
  } by {
    prove has_switched(history.log(), card.bytes)
    card_lemmas.release_decides(history, old card.bytes, card.bytes, through)
  }

  // It goes through if the power lasts, however full the card is.
  claim if is_due and old card.has_power and old card.writes_left >= 3 { succeeds }

  // Any other call changes nothing, and succeeds just if there's nothing left to release.
  claim if not is_due {
    card.bytes == old card.bytes and identical(journal, old journal)
  }

  claim if old card.has_power {
    (fails Problem.stale) == not is_ready
      and (fails Problem.older_card) == (is_ready and is_older)
      and (fails Problem.no_such_entry)
        == (is_ready and not is_older and through > history.entries().size)
  }

  claim if old card.has_power
      and is_ready
      and not is_older
      and through <= history.released_count() {
    succeeds
  }

  proof cutlog.matches_just_when_current(journal, history, card.bytes, pending)
  proof unfold history.has_records_on(card.bytes)
  prove history.root.ring.part_on(card.bytes, 0, history.log().end_place())
    == history.log().records()
  prove if card.has_power { is_current_on(card, journal) == journal.matches(card.bytes) }
  prove if card.has_power and is_due {
    reader_on(card, journal) is some(reader) and reader.has_read(history, 0)
  }

  with Card = edit card { journal.release(through) }
}

// The journal may be any at all, and so may the limit.
pub fn set_replay_limit(
  edit card: FragileCard,
  edit journal: Journal,
  replay_limit: Offset,
  history: ProofOnly<History>,
  pending: List<u8>,
) fails Problem | Fault {
  spec is_older = history.root.is_of_older_card()
  spec changed = history.with_limit(replay_limit)
  spec is_ready = (old journal).is_for(history) and history.is_on(old card.bytes)
  spec is_due = is_ready and not is_older and replay_limit != history.replay_limit
  proved require history.is_left_on(card.bytes, pending)

  // A cut leaves the same entries, with the old limit or the new.
  claim if is_due { history.is_on(card.bytes) or changed.is_on(card.bytes) } by {
    spec log = history.log()
    prove keeps_log(log, old card.bytes, card.bytes) and card.bytes[log.end_address()] == blank
    prove if has_switched(log, card.bytes) { has_recovery_checkpoint(changed.log(), card.bytes) }
    card_lemmas.limit_decides(history, old card.bytes, card.bytes, replay_limit)
  }

  // A limit that's acknowledged is on the card.
  claim if is_due and succeeds { changed.is_on(card.bytes) and journal.is_for(changed) } by {
    prove has_switched(history.log(), card.bytes)
    card_lemmas.limit_decides(history, old card.bytes, card.bytes, replay_limit)
  }

  // It goes through if the power lasts, however full the card is.
  claim if is_due and old card.has_power and old card.writes_left >= 3 { succeeds }

  // Any other call changes nothing, and succeeds just if the log already has that limit.
  claim if not is_due {
    card.bytes == old card.bytes and identical(journal, old journal)
  }

  claim if old card.has_power {
    (fails Problem.stale) == not is_ready and (fails Problem.older_card) == (is_ready and is_older)
  }

  claim if old card.has_power and is_ready and not is_older and not is_due { succeeds }

  proof cutlog.matches_just_when_current(journal, history, card.bytes, pending)
  prove if card.has_power { is_current_on(card, journal) == journal.matches(card.bytes) }
  with Card = edit card { journal.set_replay_limit(replay_limit) }
}

// Reading gives every kept entry exactly, in order, and nothing else.
pub fn entries(
  card: FragileCard,
  journal: Journal,
  history: ProofOnly<History>,
  pending: List<u8>,
) -> List<List<u8>> fails Problem | Fault {
  proved require history.is_left_on(card.bytes, pending) and journal.is_for(history)
  claim never fails Problem
  claim if card.has_power { succeeds and result == history.kept() }

  proof card_lemmas.recovery_reads_enough(history, card.bytes, pending)
  proof unfold history.has_records_on(card.bytes)
  proof stream.learning_carries_on(history.stream, history.released_count(), history.entries().size)
  prove if card.has_power { root_on(card) == history.root }
  prove history.root.ring.part_on(card.bytes, 0, history.log().end_place())
    == history.log().records()
  prove if card.has_power {
    reader_on(card, journal) is some(reader) and reader.has_read(history, 0)
  }

  with Card = copy card { journal.entries() }
}

// Reading from a number gives every later entry exactly, under its own number, or says why not.
pub fn entries_from(
  card: FragileCard,
  journal: Journal,
  first: Int,
  history: ProofOnly<History>,
  pending: List<u8>,
) -> List<Numbered> fails Problem | Fault {
  spec all = history.entries()
  proved require history.is_left_on(card.bytes, pending) and journal.is_for(history)
  claim if card.has_power {
    (fails Problem.released) == (1 <= first <= history.released_count())
      and (fails Problem.no_such_entry) == (first < 1 or first > all.size + 1)
      and succeeds == (history.released_count() < first <= all.size + 1)
  }

  claim if succeeds {
    result.size == all.size + 1 - first and every at, found in result {
      found.number == first + at and found.entry == all[first + at - 1]
    }
  }

  proof card_lemmas.recovery_reads_enough(history, card.bytes, pending)
  proof stream.learning_carries_on(history.stream, history.released_count(), all.size)
  prove if card.has_power { root_on(card) == history.root }
  prove history.root.ring.part_on(card.bytes, 0, history.log().end_place())
    == history.log().records()
  prove if card.has_power {
    reader_on(card, journal) is some(reader) and reader.has_read(history, 0)
  }

  with Card = copy card { journal.entries_from(first) }
}

// Reading from a bookmark gives every later entry exactly, each with its own bookmark, or says why
// not. The journal may be any at all, and so may the bookmark.
pub fn entries_after(
  card: FragileCard,
  journal: Journal,
  bookmark: Bookmark,
  history: ProofOnly<History>,
  pending: List<u8>,
) -> List<Bookmarked> fails Problem | Fault {
  spec is_ready = journal.is_for(history) and history.is_on(card.bytes)
  spec is_behind = bookmark.number < history.released_count()
  proved require history.is_left_on(card.bytes, pending)
  claim if card.has_power {
    (fails Problem.stale) == not is_ready
      and (fails Problem.released) == (is_ready and is_behind)
      and (fails Problem.other_log) == (is_ready and not is_behind and not bookmark.is_in(history))
      and succeeds == (is_ready and not is_behind and bookmark.is_in(history))
  }

  claim if succeeds { cutlog.is_rest_of(history, bookmark.number, result) }

  proof cutlog.matches_just_when_current(journal, history, card.bytes, pending)
  proof unfold history.has_records_on(card.bytes)
  prove history.root.ring.part_on(card.bytes, 0, history.log().end_place())
    == history.log().records()
  prove if card.has_power { is_current_on(card, journal) == journal.matches(card.bytes) }
  prove if card.has_power and is_ready {
    reader_on(card, journal) is some(reader) and reader.has_read(history, 0)
  }

  with Card = copy card { journal.entries_after(bookmark) }
}

// A collector that starts again gets the log's own bookmark, from before all that it keeps.
pub fn oldest_bookmark(card: FragileCard, journal: Journal, history: ProofOnly<History>) -> Bookmark
    fails Problem | Fault {
  proved require history.is_on(card.bytes) and journal.is_for(history)
  claim if card.has_power {
    succeeds and result.number == history.released_count() and result.is_in(history)
  }

  proof cutlog.matches_just_when_current(journal, history, card.bytes, [])
  proof unfold history.has_records_on(card.bytes)
  prove if card.has_power { is_current_on(card, journal) }
  with Card = copy card { journal.oldest_bookmark() }
}

// A bookmark stays good through any append, release or change of limit. A cut leaves the log from
// before one of those or after it, so that can't spoil a bookmark either.
pub proof fn bookmark_stays(
  bookmark: Bookmark,
  history: History,
  entry: [u8],
  through: Int,
  replay_limit: Offset,
) {
  require bookmark.is_in(history), entry.size <= Size.max_items()
  claim bookmark.is_in(history.plus(entry)) and bookmark.is_in(history.with_limit(replay_limit))
  claim if history.can_release(through) { bookmark.is_in(history.release(through)) }
}

pub proof fn new_bookmark_suits_any_log(history: History) {
  claim Bookmark.new().number == 0 and Bookmark.new().is_in(history)
}

// A journal that has missed a change of limit still reads every kept entry.
pub fn read_behind_limit(
  card: FragileCard,
  journal: Journal,
  replay_limit: Offset,
  history: ProofOnly<History>,
  pending: List<u8>,
) -> List<List<u8>> fails Problem | Fault {
  spec changed = history.with_limit(replay_limit)
  proved require changed.is_left_on(card.bytes, pending) and journal.is_for(history)
  claim if card.has_power { succeeds and result == history.kept() }

  proof card_lemmas.recovery_reads_enough(changed, card.bytes, pending)
  proof stream.learning_carries_on(history.stream, history.released_count(), history.entries().size)
  prove if card.has_power { root_on(card) == changed.root }
  prove history.root.ring.part_on(card.bytes, 0, history.log().end_place())
    == history.log().records()
  prove history.root.ring.part_on(
    card.bytes,
    history.log().saved_records.size,
    history.log().recent.records().size,
  ) == history.log().recent.records()
  prove if card.has_power {
    reader_on(card, journal) is some(reader) and reader.has_read(history, 0)
  }

  with Card = copy card { journal.entries() }
}

// A released entry doesn't come back through a journal from before the release.
pub fn read_behind_release(
  card: FragileCard,
  journal: Journal,
  first: Int,
  history: ProofOnly<History>,
  pending: List<u8>,
) -> Bool fails Fault {
  proved require history.is_left_on(card.bytes, pending)
  proved require journal.released_count < history.released_count()
  claim if card.has_power { succeeds and result }

  var refusals = 0
  with Card = copy card {
    _ = journal.entries() catch Problem(problem) {
      if problem is :stale { refusals += 1 }
    }

    _ = journal.entries_from(first) catch Problem(problem) {
      if problem is :stale { refusals += 1 }
    }
  }

  refusals == 2
}

// An entry takes the record that all the entries before it give it, released or not, and at most
// one byte more. What the earlier ones took doesn't change.
pub proof fn append_takes_its_record(history: History, entry: [u8], from: Int, to: Int) {
  require 0 <= from <= to <= history.entries().size, entry.size <= Size.max_items()

  spec longer = history.plus(entry)
  spec count = history.entries().size
  spec taken = longer.size_of(count, count + 1)
  claim longer.log().end_place() == history.log().end_place() + taken
  claim 0 <= taken - record_of(model_after(Model {}, history.entries()), entry).size <= 1
  claim longer.size_of(from, to) == history.size_of(from, to)

  stream.earlier_records_stay(history.stream, entry, longer.stream.saves[count], from, to)
}

// Whatever its text and whatever came before, an entry takes at most 2.5 bytes for each of its own,
// rounded up, and 5 more.
pub proof fn append_takes_at_most(history: History, entry: [u8]) {
  require entry.size <= Size.max_items()
  claim history.plus(entry).log().end_place() - history.log().end_place()
    <= (5 * entry.size + 1) / 2 + 5

  code_size.code_is_bounded(history.log().recent.model(), entry)
}

// A release frees just what its entries took, and changes no entry and no number.
pub proof fn release_frees_its_records(history: History, through: Int) {
  require history.can_release(through)

  spec after = history.release(through)
  claim after.released_count() == through and after.entries() == history.entries()
  claim after.log().end_place()
    == history.log().end_place() - history.size_of(history.released_count(), through)
  claim after.root.ring.size() == history.root.ring.size()
}

// A change of limit loses no entry, brings back no released one, takes no room and forgets nothing.
// What's left to replay stays too, unless it would pass the new limit, and then there's none.
pub proof fn new_limit_keeps_the_log(history: History, replay_limit: Offset) {
  spec after = history.with_limit(replay_limit)
  spec was = history.log().recent
  spec now = after.log().recent
  claim after.replay_limit == replay_limit
  claim after.entries() == history.entries() and after.released_count() == history.released_count()
  claim after.log().records() == history.log().records() and after.root.ring == history.root.ring
  claim now.model() == was.model()
  claim if was.records().size <= replay_limit and was.text_size() <= replay_limit {
    now.records() == was.records() and now.text_size() == was.text_size()
  } else {
    now.entries.is_empty()
  }
}

// What a journal says of its log is true.
pub proof fn journal_is_right(journal: Journal, history: History) {
  require journal.is_for(history)
  claim journal.entry_count == history.entries().size
    and journal.replay_limit == history.replay_limit
  claim journal.released_count == history.released_count()
  claim journal.free_bytes() == history.root.ring.size() - history.log().records().size - 1
  claim journal.replay.card_bytes == history.log().recent.records().size
  claim journal.replay.text_bytes == history.log().recent.text_size()
}

// Only a format changes a card that isn't formatted, and no journal can read from one.
pub fn use_unformatted(
  edit card: FragileCard,
  edit journal: Journal,
  entry: [u8],
  number: Int,
  replay_limit: Offset,
) -> Bool fails Fault {
  proved require is_unformatted(card.bytes)
  claim card.bytes == old card.bytes
  claim if card.has_power { succeeds and result }

  // Saying what the first reads find keeps this proof short.
  prove root_on(card) is none and not is_current_on(card, journal)
  var refusals = 0
  with Card = edit card {
    _ = cutlog.open() catch Problem(problem) {
      if problem is :not_formatted { refusals += 1 }
    }

    _ = journal.entries() catch Problem(problem) {
      if problem is :stale { refusals += 1 }
    }

    _ = journal.entries_from(number) catch Problem(problem) {
      if problem is :stale { refusals += 1 }
    }

    journal.append(entry) catch Problem(problem) {
      if problem is :stale { refusals += 1 }
    }

    journal.release(number) catch Problem(problem) {
      if problem is :stale { refusals += 1 }
    }

    journal.set_replay_limit(replay_limit) catch Problem(problem) {
      if problem is :stale { refusals += 1 }
    }
  }

  refusals == 6
}

// Whatever the card holds, no call panics or hangs, or goes past the card's end.
pub fn open_any(edit card: FragileCard) -> Journal fails Problem | Fault {
  claim never panics
  claim terminates

  with Card = edit card { cutlog.open() }
}

pub fn append_to_any(edit card: FragileCard, edit journal: Journal, entry: [u8])
    fails Problem | Fault {
  claim never panics
  claim terminates

  with Card = edit card { journal.append(entry) }
}

pub fn release_on_any(edit card: FragileCard, edit journal: Journal, through: Int)
    fails Problem | Fault {
  claim never panics
  claim terminates

  with Card = edit card { journal.release(through) }
}

pub fn set_limit_on_any(edit card: FragileCard, edit journal: Journal, replay_limit: Offset)
    fails Problem | Fault {
  claim never panics
  claim terminates

  with Card = edit card { journal.set_replay_limit(replay_limit) }
}

pub fn entries_of_any(card: FragileCard, journal: Journal) -> List<List<u8>> fails Problem | Fault {
  claim never panics
  claim terminates

  with Card = copy card { journal.entries() }
}

pub fn entries_from_any(card: FragileCard, journal: Journal, first: Int) -> List<Numbered>
    fails Problem | Fault {
  claim never panics
  claim terminates

  with Card = copy card { journal.entries_from(first) }
}

pub fn entries_after_any(
  card: FragileCard,
  journal: Journal,
  bookmark: Bookmark,
) -> List<Bookmarked> fails Problem | Fault {
  claim never panics
  claim terminates

  with Card = copy card { journal.entries_after(bookmark) }
}

pub fn oldest_bookmark_of_any(card: FragileCard, journal: Journal) -> Bookmark
    fails Problem | Fault {
  claim never panics
  claim terminates

  with Card = copy card { journal.oldest_bookmark() }
}

pub fn salvage_any(card: FragileCard) fails Problem | Fault {
  claim never panics
  claim terminates

  with Card = copy card {
    cutlog.salvage((_, _) => {})
  }
}

// The calls above begin with these reads. A step that says what they find splits a long proof.
fn root_on(card: FragileCard) -> Root? {
  with Card = copy card { cutlog.current_root() } catch _ { none }
}

fn is_current_on(card: FragileCard, journal: Journal) -> Bool {
  with Card = copy card { journal.is_current() } catch _ { false }
}

fn reader_on(card: FragileCard, journal: Journal) -> Reader? {
  with Card = copy card { journal.reader() } catch _ { none }
}
