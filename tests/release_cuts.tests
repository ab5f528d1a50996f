// Cuts the power under a log that releases entries, changes its limit and goes round its card.
import cutlog { Journal, Problem }
import cutlog/card { Card, Fault, Offset, SimulatedCard }
import ../demo/collector { Collector }
import ./helpers/faulty_cards { Spoiler }
import ./helpers/logs { card_with_log, check_entry, five, the_five }
import ./helpers/reading { numbered, read_from }

// All that a log should hold, as a plain list.
data Log { limit: Offset, released_count: Int = 0, kept: List<List<u8>> = [] }

type Call = append(List<u8>) | release(Int) | set_limit(Offset)

fn Log.entry_count(self) -> Int { @released_count + @kept.size }

fn Log.after(self, call: Call) -> Log {
  match call {
    :append(entry) => Log { ..self, kept: @kept + [entry] }
    :release(through) if through <= @released_count => self
    :release(through) => Log {
      ..self,
      released_count: through,
      kept: @kept[through - @released_count..],
    }
    :set_limit(limit) => Log { ..self, limit }
  }
}

fn make(edit journal: Journal, call: Call) {
  match call {
    :append(entry) => journal.append(entry)
    :release(through) => journal.release(through)
    :set_limit(limit) => journal.set_replay_limit(limit)
  }
}

// Opens the log, and checks that recovery kept to the limit.
fn recover() -> Log {
  journal = cutlog.open()
  limit = journal.replay_limit
  expect journal.replay.card_bytes <= limit and journal.replay.text_bytes <= limit
  found = journal.entries_from(journal.released_count + 1)
  log = Log { limit, released_count: journal.released_count, kept: found.map(item => item.entry) }
  expect found == numbered(log.released_count + 1, log.kept)
  expect journal.entry_count == log.entry_count()
  log
}

fn after_call(take card: SimulatedCard, call: Call) -> SimulatedCard {
  with Card = edit card {
    var journal = cutlog.open()
    make(edit journal, call)
  }

  card
}

fn after_cut(take card: SimulatedCard, call: Call, cut_at: Size, torn: u8?) -> SimulatedCard {
  card.cut_power_after(cut_at, torn)
  with Card = edit card {
    var journal = cutlog.open()
    expect make(edit journal, call) fails Fault.power_cut
  }

  card.restore_power()
  card
}

test "a cut in a release leaves all of its entries released or none, for good" {
  set_time_limit(120s)
  start = card_with_log(4096, 512, five)
  (before, after) =
    (Log { limit: 512, kept: five }, Log { limit: 512, released_count: 2, kept: five[2..] })
  cut_at = each(0..after_call(start, :release(2)).bytes_written - start.bytes_written)
  for torn in 0..256 {
    with Card = after_cut(start, :release(2), cut_at, u8(torn)) {
      found = recover()
      expect found == before or found == after
      expect recover() == found
      var journal = cutlog.open()
      journal.release(2)
      expect recover() == after
    }
  }
}

test "a cut in a change of limit leaves the old limit or the new, for good" {
  set_time_limit(120s)
  var start = SimulatedCard.new(4096)
  with Card = edit start {
    var journal = the_five()
    journal.release(2)
  }

  // The three entries that are left pass a limit of 10, so that change saves the model.
  limit = each(4096, 10)
  before = Log { limit: 512, released_count: 2, kept: five[2..] }
  after = Log { ..before, limit }
  cut_at = each(0..after_call(start, :set_limit(limit)).bytes_written - start.bytes_written)
  for torn in 0..256 {
    with Card = after_cut(start, :set_limit(limit), cut_at, u8(torn)) {
      found = recover()
      expect found == before or found == after
      expect recover() == found
      var journal = cutlog.open()
      journal.set_replay_limit(limit)
      expect recover() == after
    }
  }
}

// These go round a card of 2,048 bytes several times.
fn thousand_checks() -> List<Call> {
  var calls = List<Call>()
  for number in 1..=1000 {
    calls.push(:append(check_entry(number)))
    if number >= 40 and number % 20 == 0 { calls.push(:release(number - 20)) }
  }

  calls
}

test "a cut at any byte of a long run leaves the log as it was before that call, or after it" {
  set_time_limit(120s)
  (limit, part) = (each(0, 512, 4_294_967_295), each(0..10))
  var card = card_with_log(2048, limit), log = Log { limit }
  for index, call in thousand_checks() {
    (uncut, next) = (after_call(card, call), log.after(call))
    size = if index % 10 == part { uncut.bytes_written - card.bytes_written } else { 0 }
    for cut_at in 0..size {
      found = with Card = after_cut(card, call, cut_at, u8.wrap(index + cut_at)) { recover() }
      expect found == log or (found == next and cut_at == size - 1)
    }

    (card, log) = (uncut, next)
  }
}

// The ring is so small that most runs fill it, and go round it.
type Room = Int where 0 <= it <= 60
type Few = Int where 0 <= it <= 8
type Limit = Int where 0 <= it <= 40
type Writer = ann | bo
type Action = append(Few, u8) | release(Few) | set_limit(Limit) | open

// The power may go in a later write than the action makes.
data Turn { writer: Writer, action: Action, writes: Few, junk: u8 }

test "journals that take turns, cut after cut, agree with a plain list" (
  room: Room,
  limit: Limit,
  turns: List<Turn>,
) {
  with Card = SimulatedCard.new(cutlog.min_card_size + room) {
    var journals = List.filled_by(2, _ => cutlog.format(limit)), log = Log { limit }
    var has_missed_limit = [false, false]
    for turn in turns + turns + turns {
      writer = Int(turn.writer)
      edit journal = journals[writer]

      // If the limit has come back to its own, a journal may be stale or may carry on.
      if replace(edit has_missed_limit[writer], false) and journal.replay_limit == log.limit {
        journal.set_replay_limit(log.limit) catch Problem.stale { journal = cutlog.open() }
      }

      var allowed: List<Log> = [log]
      with Card = Spoiler { writes_left: turn.writes, junk: turn.junk } {
        take_turn(edit journal, turn.action, log, edit allowed)
      } catch Fault.power_cut {}

      log = recover()
      expect allowed.has(log)
      for at, other in journals {
        check_reading(other, log)
        if other.replay_limit != log.limit { has_missed_limit[at] = true }
      }
    }
  }
}

// Leaves in `allowed` what the card may hold afterward, even if the power is cut.
fn take_turn(edit journal: Journal, action: Action, log: Log, edit allowed: List<Log>) {
  call: Call = match action {
    :append(size, byte) => :append(List.filled(size, byte))
    :release(count) => :release(min(log.released_count + count, log.entry_count()))
    :set_limit(limit) => :set_limit(limit)
    :open => {
      journal = cutlog.open()
      return
    }
  }

  if journal.entry_count < log.entry_count()
      or journal.released_count < log.released_count
      or journal.replay_limit != log.limit {
    expect make(edit journal, call) fails Problem.stale
    journal = cutlog.open()
  }

  allowed.push(log.after(call))
  make(edit journal, call) catch Problem.full {
    // This is the most that the README says an entry can take.
    expect call is :append(entry) and journal.free_bytes() < (5 * entry.size).ceil_div(2) + 5
    allowed = [log]
    return
  }

  allowed = [log.after(call)]
}

// A journal reads the entries that it knows of, unless some have been released behind its back.
fn check_reading(journal: Journal, log: Log) {
  first = journal.released_count + 1
  if journal.released_count < log.released_count {
    expect read_from(journal, first) fails Problem.stale
  } else {
    own = log.kept[..journal.entry_count - journal.released_count]
    expect read_from(journal, first) == numbered(first, own)
  }
}

// This is how the README says to collect. The cut may come too late to matter.
test "a collector that resumes after each cut gets every entry once, in order" (
  cuts: List<(Few, u8)>,
) {
  with Card = SimulatedCard.new(cutlog.min_card_size + 30) {
    _ = cutlog.format(20)
    entries = List.filled_by(12, i => check_entry(i + 1))
    var collector = Collector {}
    for (writes_left, junk) in cuts.map(((few, junk)) => (Int(few), junk)) + [(1000, u8(0))] {
      with Card = Spoiler { writes_left, junk } {
        var journal = cutlog.open()
        loop {
          collector.collect(edit journal)
          journal.append(entries.get(journal.entry_count) else break)
        }
      } catch Fault.power_cut {}
    }

    expect collector.entries == entries and cutlog.open().released_count == 12
  }
}
