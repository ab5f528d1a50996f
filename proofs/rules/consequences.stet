// The other rules are stated in terms of a History. These make no call, and say what those terms
// come to for a user.
part of proved

// What a journal says of its log is true.
pub proof fn journal_is_right(journal: Journal, history: History) {
  require journal.is_for(history)
  claim journal.entry_count == history.entries().size
    and journal.replay_limit == history.replay_limit
  claim journal.released_count == history.released_count()
  claim journal.free_bytes() == history.root.ring.size() - history.log().records().size - 1
  claim journal.replay.card_bytes == history.log().recent.records().size
  claim journal.replay.text_bytes == history.log().recent.text_size()
}

// A format that's cut in its first write leaves a log whole, unless it drops all of it.
pub proof fn log_stays(history: History, pending: List<u8>, before: [u8], after: [u8]) {
  require history.is_left_on(before, pending), says_the_same(before, after)
  claim history.is_left_on(after, pending)
}

// An entry takes the record that all the entries before it give it, released or not, and at most
// one byte more. What the earlier ones took doesn't change.
pub proof fn append_takes_its_record(history: History, entry: [u8], from: Int, to: Int) {
  require 0 <= from <= to <= history.entries().size, entry.size <= Size.max_items()

  spec longer = history.plus(entry)
  spec count = history.entries().size
  spec taken = longer.size_of(count, count + 1)
  claim longer.log().end_place() == history.log().end_place() + taken
  claim 0 <= taken - record_of(model_after(Model {}, history.entries()), entry).size <= 1
  claim longer.size_of(from, to) == history.size_of(from, to)

  stream.earlier_records_stay(history.stream, entry, longer.stream.saves[count], from, to)
}

// Whatever its text and whatever came before, an entry takes at most 2.5 bytes for each of its own,
// rounded up, and 5 more.
pub proof fn append_takes_at_most(history: History, entry: [u8]) {
  require entry.size <= Size.max_items()
  claim history.plus(entry).log().end_place() - history.log().end_place()
    <= (5 * entry.size + 1) / 2 + 5

  code_size.code_is_bounded(history.log().recent.model(), entry)
}

// A release frees just what its entries took, and changes no entry and no number.
pub proof fn release_frees_its_records(history: History, through: Int) {
  require history.can_release(through)

  spec after = history.release(through)
  claim after.released_count() == through and after.entries() == history.entries()
  claim after.log().end_place()
    == history.log().end_place() - history.size_of(history.released_count(), through)
  claim after.root.ring.size() == history.root.ring.size()
}

// A change of limit loses no entry, brings back no released one, takes no room and forgets nothing.
// What's left to replay stays too, unless it would pass the new limit, and then there's none.
pub proof fn new_limit_keeps_the_log(history: History, replay_limit: Offset) {
  spec after = history.with_limit(replay_limit)
  spec was = history.log().recent
  spec now = after.log().recent
  claim after.replay_limit == replay_limit
  claim after.entries() == history.entries() and after.released_count() == history.released_count()
  claim after.log().records() == history.log().records() and after.root.ring == history.root.ring
  claim now.model() == was.model()
  claim if was.records().size <= replay_limit and was.text_size() <= replay_limit {
    now.records() == was.records() and now.text_size() == was.text_size()
  } else {
    now.entries.is_empty()
  }
}

// A bookmark stays good through any append, release or change of limit. A cut leaves the log from
// before one of those or after it, so that can't spoil a bookmark either.
pub proof fn bookmark_stays(
  bookmark: Bookmark,
  history: History,
  entry: [u8],
  through: Int,
  replay_limit: Offset,
) {
  require bookmark.is_in(history), entry.size <= Size.max_items()
  claim bookmark.is_in(history.plus(entry)) and bookmark.is_in(history.with_limit(replay_limit))
  claim if history.can_release(through) { bookmark.is_in(history.release(through)) }
}

pub proof fn new_bookmark_suits_any_log(history: History) {
  claim Bookmark.new().number == 0 and Bookmark.new().is_in(history)
}
