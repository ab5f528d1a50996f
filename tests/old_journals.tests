// Keeps a journal while its card is formatted again, and checks that it does no harm.
import cutlog { Journal, Problem }
import cutlog/card { Card, Fault, SimulatedCard }
import ./helpers/bytes { end_of, flip }
import ./helpers/logs { append_all, new_log }
import ./helpers/places { first_slot_at, left_root_at, log_start, save_size, signature_at }
import ./helpers/reading { read_through }

const card_size = log_start + 472

with Card = SimulatedCard.new(card_size)

test "a journal from before a format can't append past the new log's end" {
  var journal = cutlog.format(512)
  journal.append("aa")
  _ = cutlog.format(512)
  before = copy Card.bytes
  expect journal.append("bb") fails Problem.stale
  expect Card.bytes == before and cutlog.open().entries() == []
}

test "a journal from before a format can't append past the new limit" {
  var journal = cutlog.format(512)
  _ = cutlog.format(2)
  expect journal.append("123456789") fails Problem.stale
  expect cutlog.open().entries() == []
}

test "a journal from before a format can't append to another log that ends in the same place" {
  // With a limit of 0 only the saved models differ, and otherwise only the records do.
  limit = each(0, 512)
  var journal = cutlog.format(limit)
  journal.append("aa")
  var other = cutlog.format(limit)
  other.append("cc")
  expect other.free_bytes() == journal.free_bytes()
  expect journal.append("bb") fails Problem.stale
  expect cutlog.open().entries() == [copy "cc".bytes]
}

test "a journal can't append to a card whose format was cut" {
  var journal = cutlog.format(512)

  // Besides its save, a format writes the first byte twice, the signature and the log's blank.
  Card.cut_power_after(each(1..save_size + 7))
  expect cutlog.format(512) fails Fault.power_cut
  Card.restore_power()
  expect journal.append("aa") fails Problem.stale
}

test "a journal can't append to a card of another size" {
  var journal = cutlog.format(512)
  with Card = SimulatedCard.holding(Card.bytes[..each(0, cutlog.min_card_size)]) {
    expect journal.append("aa") fails Problem.stale
  }
}

test "a journal doesn't acknowledge an entry that damage would hide from recovery" {
  var journal = cutlog.format(512)
  journal.append("aa")
  flip(each(signature_at + 1, first_slot_at + 94, left_root_at + 5, log_start + 1))
  expect journal.append("bb") fails Problem.stale
}

// There are few of each, so that different logs often look alike.
type Writer = ann | bo
type Word = Int where 0 <= it < 4
type Limit = Int where 0 <= it < 3
type Cut = Int where 0 <= it < 320
type Action = append(Word) | open | format(Limit) | cut_format(Limit, Cut)

const words: List<Text> = ["", "aa", "cc", "fuel 40%"]
const limits: List<u16> = [0, 9, 512]

test "whoever formats the card, what's acknowledged since then reads back" (
  turns: List<(Writer, Action)>,
) {
  // This is none while the card isn't formatted.
  var kept: List<List<u8>>? = []
  var journals = List.filled_by(2, _ => cutlog.format(512))
  for (writer, action) in turns {
    edit journal = journals[Int(writer)]
    match action {
      :append(word) => {
        journal.append(words[word]) catch Problem.stale | Problem.full { continue }
        kept = (kept else panic("it appended to no log")) + [copy words[word].bytes]
      }
      :open => journal = cutlog.open() catch Problem.not_formatted { continue }
      :format(limit) => {
        journal = cutlog.format(limits[limit])
        kept = []
      }
      :cut_format(limit, cut_at) => {
        Card.cut_power_after(cut_at)
        _ = cutlog.format(limits[limit]) catch Fault.power_cut {
          if cut_at > 0 { kept = none }
          Card.restore_power()
          continue
        }

        Card.restore_power()
        kept = []
      }
    }

    expect cutlog.open().entries() == kept
  }
}

test "a journal from before a format can't read the entries that were dropped" {
  var journal = cutlog.format(each(0, 512))
  journal.append("aa")
  Card.cut_power_after(each(1, 100, 1000))
  _ = cutlog.format(512) catch Fault.power_cut {}
  Card.restore_power()
  expect journal.entries() fails Problem.stale
}

test "a journal from before a format doesn't take a longer log for a damaged one" {
  var journal = cutlog.format(512)
  journal.append("aa")
  var other = cutlog.format(512)
  other.append("fuel 40%")
  expect journal.entries() fails Problem.stale
}

test "a journal from before a format doesn't give the new log's entries as its own" {
  limit = each(0, 512)
  var journal = cutlog.format(limit)
  journal.append("fuel 40%")
  var other = cutlog.format(limit)
  other.append("fuel 10%")
  expect other.free_bytes() == journal.free_bytes()
  if each(false, true) { other.append("gauze") }
  expect journal.entries() fails Problem.stale
}

test "a journal from before a format visits none of the new log's entries before it fails" {
  var journal = cutlog.format(512), seen = List<List<u8>>()
  journal.append("fuel 40%")
  var other = cutlog.format(512)
  for entry in ["aa", "delivery: 40 gloves"] { other.append(entry) }
  expect journal.each(entry => seen.push(copy entry)) fails Problem.stale
  expect seen == []
}

test "a journal that has only fallen behind still reads the entries that it knows of" {
  var journal = cutlog.format(each(0, 512))
  journal.append("aa")
  var other = cutlog.open()
  Card.cut_power_after(each(0..600), 0x5a)
  for entry in ["bb", "cc"] {
    other.append(entry) catch Fault.power_cut {}
  }

  Card.restore_power()
  before = copy Card.bytes
  expect journal.entries() == [copy "aa".bytes]
  expect Card.bytes == before
}

test "a journal still reads the entries before damage that came after it was opened" {
  var journal = cutlog.format(512), seen = List<List<u8>>()
  journal.append("aa")
  second = end_of(journal)
  for entry in ["bb", "cc"] { journal.append(entry) }
  flip(second)
  expect journal.each(entry => seen.push(copy entry)) fails Problem.damaged(second)
  expect seen == [copy "aa".bytes]
}

// Of the text before its last save, a journal only knows how often each byte came up.
fn looks_the_same(journal: Journal, own: [List<u8>], other: [List<u8>]) -> Bool {
  (own_text, other_text) = (own.join([]), other.join([]))
  own.size == other.size
    and own_text.sorted() == other_text.sorted()
    and other_text.ends_with(own_text.last_items(journal.replay.text_bytes))
}

type Words = List<Word> where it.size <= 6

fn entries_of(picks: Words) -> List<List<u8>> { picks.map(word => copy words[word].bytes) }

test "after a format, a journal reads its own entries or says that it's stale" (
  old_limit: Limit,
  old_words: Words,
  new_limit: Limit,
  other_words: Words,
  later_words: Words,
) {
  own = entries_of(old_words)
  journal = new_log(limits[old_limit], own)

  // Unrelated logs seldom end in the same place, so the new one may reuse the old one's entries.
  start = each(entries_of(other_words), own.reversed(), own[..own.size / 2], own)
  kept = start + entries_of(later_words)
  _ = new_log(limits[each(old_limit, new_limit)], kept)

  if read_through(journal) is some(found) {
    expect found == kept.first_items(found.size)
    expect looks_the_same(journal, own, found)
  }
}

test "with no format, a journal reads its own entries, however far behind it is" (
  limit: Limit,
  own_words: Words,
  later_words: Words,
  cut_at: Cut,
  torn: u8?,
) {
  journal = new_log(limits[limit], entries_of(own_words))
  var other = cutlog.open()
  append_all(edit other, entries_of(later_words))
  Card.cut_power_after(cut_at, torn)
  other.append("aa") catch Fault.power_cut {}
  Card.restore_power()
  expect read_through(journal) == entries_of(own_words)
}
