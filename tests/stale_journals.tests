// Keeps a journal while its card changes, and checks what it's refused and what it can still read.
import cutlog { Journal, Problem }
import cutlog/card { Card, Fault, Offset, SimulatedCard }
import ../coding/model { Model }
import ../coding/record
import ../demo/clinic
import ../demo/collector { Collector }
import ./helpers/bytes { end_of, flip }
import ./helpers/faulty_cards { Spoiler, Worn }
import ./helpers/logs { append_all, five, new_log, six, the_five }
import ./helpers/older_card { older_card }
import ./helpers/places {
  end_of_five, first_slot_at, left_root_at, log_start, right_selector, save_size, signature_at,
}
import ./helpers/reading { numbered, read_from, read_through, salvaged }

with Card = SimulatedCard.new(4096)

// Another journal has changed the log.

test "a journal that has fallen behind the card can't overwrite what it missed" {
  var behind = cutlog.format(each(0, 1000)), ahead = cutlog.open()
  entries = clinic.entries(each(1, 2, 3))
  for entry in entries { ahead.append(entry) }
  expect behind.append("late") fails Problem.stale
  expect cutlog.open().entries() == entries
}

test "a journal that has only fallen behind still reads the entries that it knows of" {
  var journal = cutlog.format(each(0, 512))
  journal.append("aa")
  var other = cutlog.open()
  Card.cut_power_after(each(0..600), 0x5a)
  for entry in ["bb", "cc"] {
    other.append(entry) catch Fault.power_cut {}
  }

  Card.restore_power()
  before = copy Card.bytes
  expect journal.entries() == [copy "aa".bytes]
  expect Card.bytes == before
}

test "once another journal has released more, a journal is stale" {
  var first = the_five(), second = cutlog.open(), visits = 0
  second.release(2)
  written = Card.bytes_written
  expect first.append("six") fails Problem.stale
  expect first.release(each(1, 0, 6)) fails Problem.stale
  expect first.entries() fails Problem.stale
  expect first.each(_ => visits += 1) fails Problem.stale
  expect read_from(first, each(0..=7)) fails Problem.stale
  expect visits == 0 and Card.bytes_written == written
}

test "a journal that has fallen behind since a release can read, but can't release" {
  var behind = the_five(each(0, 512))
  behind.release(2)
  var ahead = cutlog.open()
  append_all(edit ahead, five)
  expect behind.entries() == five[2..]
  expect read_from(behind, 6) == []
  expect read_from(behind, 7) fails Problem.no_such_entry
  expect behind.release(3) fails Problem.stale
}

test "a journal with the earlier limit is stale, but still reads its entries" {
  var first = the_five(), second = cutlog.open()
  limit = each(1024, 0)
  second.set_replay_limit(limit)
  written = Card.bytes_written
  expect first.append("six") fails Problem.stale
  expect first.release(1) fails Problem.stale
  expect first.set_replay_limit(each(512, limit)) fails Problem.stale
  expect first.entries() == five and read_from(first, 1) == numbered(1, five)
  expect Card.bytes_written == written and first.replay_limit == 512
}

test "a journal that has missed an entry, a release or a format can't set the limit" {
  var behind = the_five(), ahead = cutlog.open()
  match each(0..3) {
    0 => ahead.append("six")
    1 => ahead.release(1)
    else => ahead = cutlog.format(512)
  }

  written = Card.bytes_written
  expect behind.set_replay_limit(each(512, 0, 4096)) fails Problem.stale
  expect Card.bytes_written == written and behind.replay_limit == 512
}

test "a journal that has fallen behind the collector is stale, and not another log" {
  var behind = the_five(), ahead = cutlog.open(), collector = Collector {}
  ahead.append("new 1")

  // The power goes once the collector has stored the entries, and before it can release them.
  with Card = Spoiler { writes_left: 0, junk: 0 } {
    expect collector.collect(edit ahead) fails Fault.power_cut
  }

  expect collector.collect(edit behind) fails Problem.stale
  expect collector.start_again(behind) fails Problem.stale
}

// The journal's own change has failed, or a cut has left something to clear.

test "after a failed append, the same journal either carries on or says that it's stale" {
  limit = each(0, 1000)
  var journal = cutlog.format(limit)
  before = Card.bytes_written
  journal.append("fuel 40%")
  last_byte = Card.bytes_written - before - 1

  journal = cutlog.format(limit)
  is_committed = each(false, true)
  Card.cut_power_after(last_byte, if is_committed { committing_byte(limit) } else { none })
  expect journal.append("fuel 40%") fails Fault.power_cut
  Card.restore_power()
  if is_committed {
    expect journal.append("fuel 35%") fails Problem.stale
    expect cutlog.open().entries() == [copy "fuel 40%".bytes]
  } else {
    journal.append("fuel 35%")
    expect cutlog.open().entries() == [copy "fuel 35%".bytes]
  }
}

fn committing_byte(limit: Offset) -> u8 {
  var bytes = List<u8>()
  record.encode(Model {}, "fuel 40%", edit bytes)
  if limit == 0 { right_selector } else { bytes[0] }
}

test "after a cut in a change of limit, the same journal either carries on or is stale" {
  var journal = the_five()
  (limit, is_committed) = (each(4096, 0), each(false, true))

  // The last of the change's bytes is the selector.
  Card.cut_power_after(save_size - 1, if is_committed { some(right_selector) } else { none })
  expect journal.set_replay_limit(limit) fails Fault.power_cut
  Card.restore_power()
  expect journal.replay_limit == 512 and journal.entries() == five
  if is_committed {
    expect journal.append("six") fails Problem.stale
    expect cutlog.open().replay_limit == limit and cutlog.open().entries() == five
  } else {
    journal.append("six")
    expect cutlog.open().replay_limit == 512 and cutlog.open().entries() == six
  }
}

test "a torn mark that can't be cleared leaves the log readable, and nothing is acknowledged" {
  var journal = the_five()
  Card.cut_power_after(5, 0x5a)
  expect journal.append("six") fails Fault.power_cut
  Card.restore_power()
  with Card = Worn { at: end_of_five } {
    journal = cutlog.open()
    expect journal.entries() == five
    expect journal.append("six") fails Problem.stale

    var collector = Collector {}
    expect collector.collect(edit journal) fails Problem.stale
    expect collector.start_again(journal) fails Problem.stale
    expect journal.release(1) fails Problem.stale
    expect journal.set_replay_limit(0) fails Problem.stale
    expect journal.entries_from(4) == numbered(4, five[3..])
    expect salvaged() == (numbered(1, five), none)
  }
}

// The card has been swapped or damaged.

test "a journal can't append to a card of another size" {
  var journal = cutlog.format(512)
  with Card = SimulatedCard.holding(Card.bytes[..each(0, cutlog.min_card_size)]) {
    expect journal.append("aa") fails Problem.stale
  }
}

test "a journal doesn't acknowledge an entry that damage would hide from recovery" {
  var journal = cutlog.format(512)
  journal.append("aa")
  flip(each(signature_at + 1, first_slot_at + 94, left_root_at + 5, log_start + 1))
  expect journal.append("bb") fails Problem.stale
}

test "a journal still reads the entries before damage that came after it was opened" {
  var journal = cutlog.format(512), seen = List<List<u8>>()
  journal.append("aa")
  second = end_of(journal)
  for entry in ["bb", "cc"] { journal.append(entry) }
  flip(second)
  expect journal.each(entry => seen.push(copy entry)) fails Problem.damaged(second)
  expect seen == [copy "aa".bytes]
}

// The card has been formatted again.

test "a journal from before a format can't append past the new log's end" {
  var journal = cutlog.format(512)
  journal.append("aa")
  _ = cutlog.format(512)
  before = copy Card.bytes
  expect journal.append("bb") fails Problem.stale
  expect Card.bytes == before and cutlog.open().entries() == []
}

test "a journal from before a format can't append past the new limit" {
  var journal = cutlog.format(512)
  _ = cutlog.format(2)
  expect journal.append("123456789") fails Problem.stale
  expect cutlog.open().entries() == []
}

test "a journal from before a format can't append to another log that ends in the same place" {
  // With a limit of 0 only the saved models differ, and otherwise only the records do.
  limit = each(0, 512)
  var journal = cutlog.format(limit)
  journal.append("aa")
  var other = cutlog.format(limit)
  other.append("cc")
  expect other.free_bytes() == journal.free_bytes()
  expect journal.append("bb") fails Problem.stale
  expect cutlog.open().entries() == [copy "cc".bytes]
}

test "a journal can't append to a card whose format was cut" {
  var journal = cutlog.format(512)

  // Besides its save, a format writes the first byte twice, the signature and the log's blank.
  Card.cut_power_after(each(1..save_size + 7))
  expect cutlog.format(512) fails Fault.power_cut
  Card.restore_power()
  expect journal.append("aa") fails Problem.stale
}

test "a journal from before a format can't read the entries that were dropped" {
  var journal = cutlog.format(each(0, 512))
  journal.append("aa")
  Card.cut_power_after(each(1, 100, 1000))
  _ = cutlog.format(512) catch Fault.power_cut {}
  Card.restore_power()
  expect journal.entries() fails Problem.stale
}

test "a journal from before a format doesn't take a longer log for a damaged one" {
  var journal = cutlog.format(512)
  journal.append("aa")
  var other = cutlog.format(512)
  other.append("fuel 40%")
  expect journal.entries() fails Problem.stale
}

test "a journal from before a format doesn't give the new log's entries as its own" {
  limit = each(0, 512)
  var journal = cutlog.format(limit)
  journal.append("fuel 40%")
  var other = cutlog.format(limit)
  other.append("fuel 10%")
  expect other.free_bytes() == journal.free_bytes()
  if each(false, true) { other.append("gauze") }
  expect journal.entries() fails Problem.stale
}

test "a journal from before a format visits none of the new log's entries before it fails" {
  var journal = cutlog.format(512), seen = List<List<u8>>()
  journal.append("fuel 40%")
  var other = cutlog.format(512)
  for entry in ["aa", "delivery: 40 gloves"] { other.append(entry) }
  expect journal.each(entry => seen.push(copy entry)) fails Problem.stale
  expect seen == []
}

test "an older card takes entries once it's formatted, and its journal is then stale" {
  with Card = older_card(4096, 512, clinic.entries(3)) {
    var older = cutlog.open()
    _ = new_log(512, clinic.entries(3))
    expect cutlog.open().entries() == clinic.entries(3)
    expect older.entries() fails Problem.stale
    expect older.append("late") fails Problem.stale
    expect older.release(1) fails Problem.stale
    expect older.set_replay_limit(each(512, 4096)) fails Problem.stale
  }
}

// Generated logs, with and without a format.

// There are few of each, so that different logs often look alike.
type Writer = ann | bo
type Word = Int where 0 <= it < 4
type Limit = Int where 0 <= it < 3
type Cut = Int where 0 <= it < 320
type Action = append(Word) | open | format(Limit) | cut_format(Limit, Cut)

const words: List<Text> = ["", "aa", "cc", "fuel 40%"]
const limits: List<u16> = [0, 9, 512]

// The card is small enough to fill.
test "whoever formats the card, what's acknowledged since then reads back" (
  turns: List<(Writer, Action)>,
) with Card = SimulatedCard.new(log_start + 472) {
  // This is none while the card isn't formatted.
  var kept: List<List<u8>>? = []
  var journals = List.filled_by(2, _ => cutlog.format(512))
  for (writer, action) in turns {
    edit journal = journals[Int(writer)]
    match action {
      :append(word) => {
        journal.append(words[word]) catch Problem.stale | Problem.full { continue }
        kept = (kept else panic("it appended to no log")) + [copy words[word].bytes]
      }
      :open => journal = cutlog.open() catch Problem.not_formatted { continue }
      :format(limit) => {
        journal = cutlog.format(limits[limit])
        kept = []
      }
      :cut_format(limit, cut_at) => {
        Card.cut_power_after(cut_at)
        _ = cutlog.format(limits[limit]) catch Fault.power_cut {
          if cut_at > 0 { kept = none }
          Card.restore_power()
          continue
        }

        Card.restore_power()
        kept = []
      }
    }

    expect cutlog.open().entries() == kept
  }
}

// Of the text before its last save, a journal only knows how often each byte came up.
fn looks_the_same(journal: Journal, own: [List<u8>], other: [List<u8>]) -> Bool {
  (own_text, other_text) = (own.join([]), other.join([]))
  own.size == other.size
    and own_text.sorted() == other_text.sorted()
    and other_text.ends_with(own_text.last_items(journal.replay.text_bytes))
}

type Words = List<Word> where it.size <= 6

fn entries_of(picks: Words) -> List<List<u8>> { picks.map(word => copy words[word].bytes) }

test "after a format, a journal reads its own entries or says that it's stale" (
  old_limit: Limit,
  old_words: Words,
  new_limit: Limit,
  other_words: Words,
  later_words: Words,
) {
  own = entries_of(old_words)
  journal = new_log(limits[old_limit], own)

  // Unrelated logs seldom end in the same place, so the new one may reuse the old one's entries.
  start = each(entries_of(other_words), own.reversed(), own[..own.size / 2], own)
  kept = start + entries_of(later_words)
  _ = new_log(limits[each(old_limit, new_limit)], kept)

  if read_through(journal) is some(found) {
    expect found == kept.first_items(found.size)
    expect looks_the_same(journal, own, found)
  }
}

test "with no format, a journal reads its own entries, however far behind it is" (
  limit: Limit,
  own_words: Words,
  later_words: Words,
  cut_at: Cut,
  torn: u8?,
) {
  journal = new_log(limits[limit], entries_of(own_words))
  var other = cutlog.open()
  append_all(edit other, entries_of(later_words))
  Card.cut_power_after(cut_at, torn)
  other.append("aa") catch Fault.power_cut {}
  Card.restore_power()
  expect read_through(journal) == entries_of(own_words)
}
