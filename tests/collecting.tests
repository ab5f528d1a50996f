// Collects as the README shows, from logs that are and aren't the one that was last read.
import cutlog { Bookmark, Problem }
import random
import cutlog/card { Card, Fault, SimulatedCard }
import ../demo/collector { Collector }
import ./helpers/bytes { flip }
import ./helpers/faulty_cards { Spoiler, Worn }
import ./helpers/logs { append_all, card_with_log, check_entry, five, fuel, six, the_five }
import ./helpers/older_card { older_card }
import ./helpers/places { second_of_five, selector_at, third_of_five }

with Card = SimulatedCard.new(4096)

fn collect(edit collector: Collector) {
  var journal = cutlog.open()
  collector.collect(edit journal)
}

// The power goes once the collector has stored the entries, and before it can release them.
fn collect_until_cut(edit collector: Collector) {
  with Card = Spoiler { writes_left: 0, junk: 0 } {
    collect(edit collector) catch Fault.power_cut {}
  }
}

fn append_new(count: Size) -> List<List<u8>> {
  entries = List.filled_by(count, i => "new {i + 1}".into_bytes())
  var journal = cutlog.open()
  append_all(edit journal, entries)
  entries
}

fn start_again(edit collector: Collector) {
  collector.start_again(cutlog.open())
  collect(edit collector)
}

fn expect_refusal(edit collector: Collector, problem: Problem) {
  (bytes, before) = (copy Card.bytes, copy collector)
  expect collect(edit collector) fails Problem(found) and found == problem
  expect Card.bytes == bytes and collector == before
}

test "a collector that has missed a format is refused" {
  _ = the_five()
  var collector = Collector {}
  collect(edit collector)
  expect collector.entries == five and cutlog.open().released_count == 5

  _ = cutlog.format(512)
  entries = append_new(each(7, 0, 3, 5))
  expect_refusal(edit collector, :other_log)
  expect cutlog.open().entries() == entries
  start_again(edit collector)
  expect collector.entries == five + entries
}

test "a collector is refused once damage has dropped its entries, and others have their numbers" {
  _ = the_five()
  var collector = Collector {}
  collect_until_cut(edit collector)
  expect collector.entries == five

  flip(second_of_five + 1, 0x10)
  entries = append_new(6)
  expect_refusal(edit collector, :other_log)
  expect cutlog.open().entries() == five[..1] + entries
  start_again(edit collector)
  expect collector.entries == five + five[..1] + entries
}

test "an older card is collected once, though it can't release, and is another log once formatted" {
  with Card = older_card(4096, 512, fuel) {
    var collector = Collector {}
    expect collect(edit collector) fails Problem.older_card
    expect collector.entries == fuel
    expect_refusal(edit collector, :older_card)

    _ = cutlog.format(512)
    entries = append_new(1)
    expect_refusal(edit collector, :other_log)
    start_again(edit collector)
    expect collector.entries == fuel + entries
  }
}

test "a collector takes nothing from a log that has a damaged record" {
  _ = the_five(0)
  third = third_of_five + 3  // Each of the three saved the model.
  flip(third + 2)
  expect cutlog.open().entry_count == 5

  var collector = Collector {}
  written = Card.bytes_written
  expect_refusal(edit collector, :damaged(third))
  expect Card.bytes_written == written
}

test "a card whose selector is worn out is still collected, though nothing is released" {
  _ = the_five()
  var collector = Collector {}
  with Card = Worn { at: selector_at } {
    expect collect(edit collector) fails Fault.not_kept(selector_at)
    expect collector.entries == five

    var journal = cutlog.open()
    journal.append("six")
    expect collector.collect(edit journal) fails Fault.not_kept(selector_at)
    expect collector.entries == six and cutlog.open().released_count == 0
  }
}

test "each entry's bookmark gives just the later entries, until one of those is released" {
  var journal = the_five(each(0, 9, 512))
  all = journal.entries_after(Bookmark.new())
  expect all.map(found => found.entry) == five

  (count, through) = (each(1..=5), each(0..=5))
  bookmark = all[count - 1].bookmark
  expect bookmark.number == count
  journal.release(through)
  if through > count {
    expect journal.entries_after(bookmark) fails Problem.released
  } else {
    expect journal.entries_after(bookmark) == all[count..]
  }

  expect (journal.oldest_bookmark() == bookmark) == (through == count)
}

// Collectors store bookmarks, so this mustn't change. A separate program worked it out.
test "a bookmark is the same as ever" {
  expect the_five().entries_after(Bookmark.new())[4].bookmark
    == Bookmark { number: 5, checksum: 0xf2ac2af5 }
}

type Few = Int where 0 <= it <= 8

// This is how the README says to collect. The cut may come too late to matter.
test "a collector that resumes after each cut gets every entry once, in order" (
  cuts: List<(Few, u8)>,
) {
  with Card = SimulatedCard.new(cutlog.min_card_size + 30) {
    _ = cutlog.format(20)
    entries = List.filled_by(12, i => check_entry(i + 1))
    var collector = Collector {}
    for (writes_left, junk) in cuts.map(((few, junk)) => (Int(few), junk)) + [(1000, u8(0))] {
      with Card = Spoiler { writes_left, junk } {
        var journal = cutlog.open()
        loop {
          collector.collect(edit journal)
          journal.append(entries.get(journal.entry_count) else break)
        }
      } catch Fault.power_cut {}
    }

    expect collector.entries == entries and cutlog.open().released_count == 12
  }
}

test "appends, releases, changes of limit and cuts never get a collector refused" (seed: Int) {
  entries = List.filled_by(1000, i => check_entry(i + 1))
  var card = card_with_log(2048, 512), cuts = random.new(seed), collector = Collector {}
  while collector.entries.size < entries.size {
    card.cut_power_after(cuts.below(2000), torn: u8(cuts.below(256)))
    with Card = edit card {
      var journal = cutlog.open()
      loop {
        if journal.entry_count % 20 == 0 and journal.entry_count > 0 {
          collector.collect(edit journal)
          journal.set_replay_limit([0, 512, 4096][(journal.entry_count / 20 - 1) % 3])
        }

        journal.append(entries.get(journal.entry_count) else break)
      }
    } catch Fault.power_cut {}
  }

  expect collector.entries == entries
}

// There are few words, so that different logs often look alike, and few steps, so that the model
// never has to halve its counts.
type Word = Int where 0 <= it < 4
type Limit = Int where 0 <= it <= 40
type Step = append(Word) | set_limit(Limit) | release_all | format | undo | collect(Bool) | restart
type Steps = List<Step> where it.size <= 40

const words: List<Text> = ["", "ab", "ba", "fuel 40%"]

// Every entry since the format, released or not.
data WholeLog { entries: List<List<u8>> = [], released_count: Size = 0 }

// Whether the log starts with as many entries as were read, made of the same bytes.
fn WholeLog.seems_to_start_with(self, seen: [List<u8>]) -> Bool {
  seen.size <= @entries.size and seen.join([]).sorted() == @entries[..seen.size].join([]).sorted()
}

test "whatever becomes of the log, a collector gets all that it releases, or is refused" (
  steps: Steps,
) {
  _ = cutlog.format(20)
  var log = WholeLog {}, earlier = List<(WholeLog, List<u8>)>()

  // `seen` is all that the log had when the collector last read from it.
  var collector = Collector {}, seen = List<List<u8>>(), expected = List<List<u8>>()
  for step in steps + steps + steps {
    var journal = cutlog.open()
    if step is not :undo { earlier.push((log, copy Card.bytes)) }
    match step {
      :append(word) => {
        journal.append(words[word])
        log.entries.push(copy words[word].bytes)
      }
      :set_limit(limit) => journal.set_replay_limit(limit)
      :release_all => {
        journal.release(log.entries.size)
        log.released_count = log.entries.size
      }
      :format => {
        _ = cutlog.format(20)
        log = WholeLog {}
      }
      // This is what a damaged mark or selector can do.
      :undo => if earlier.pop() is some((was, bytes)) {
        Card.write(0, bytes)
        log = was
      }
      :restart => {
        collector.start_again(journal)
        seen = log.entries[..log.released_count]
      }
      :collect(_) if seen.size < log.released_count => expect_refusal(edit collector, :released)
      :collect(_) if not log.seems_to_start_with(seen) => expect_refusal(edit collector, :other_log)
      :collect(is_cut) => {
        if is_cut {
          collect_until_cut(edit collector)
        } else {
          collect(edit collector)
          log.released_count = log.entries.size
        }

        expected.extend(log.entries[seen.size..])
        seen = log.entries
      }
    }

    expect collector.entries == expected
    expect cutlog.open().entries() == log.entries[log.released_count..]
  }
}
