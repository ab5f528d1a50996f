// Cuts the power under a log that releases entries, changes its limit and goes round its card.
import cutlog { Journal, Problem }
import cutlog/card { Card, Fault, SimulatedCard }
import ../demo/collector { Collector }
import ./helpers/faulty_cards { Spoiler }
import ./helpers/logs { card_with_log, check_entry }
import ./helpers/plain_log { Call, PlainLog, after_call, after_cut, log_on_card, make }
import ./helpers/reading { numbered, read_from }

// These go round a card of 2,048 bytes several times.
fn thousand_checks() -> List<Call> {
  var calls = List<Call>()
  for number in 1..=1000 {
    calls.push(:append(check_entry(number)))
    if number >= 40 and number % 20 == 0 { calls.push(:release(number - 20)) }
  }

  calls
}

test "a cut at any byte of a long run leaves the log as it was before that call, or after it" {
  set_time_limit(120s)
  (limit, part) = (each(0, 512, 4_294_967_295), each(0..10))
  var card = card_with_log(2048, limit), log = PlainLog { limit }
  for index, call in thousand_checks() {
    (uncut, next) = (after_call(card, call), log.after(call))
    size = if index % 10 == part { uncut.bytes_written - card.bytes_written } else { 0 }
    for cut_at in 0..size {
      found = with Card = after_cut(card, call, cut_at, u8.wrap(index + cut_at)) { log_on_card() }
      expect found == log or (found == next and cut_at == size - 1)
    }

    (card, log) = (uncut, next)
  }
}

// The ring is so small that most runs fill it, and go round it.
type Room = Int where 0 <= it <= 60
type Few = Int where 0 <= it <= 8
type Limit = Int where 0 <= it <= 40
type Writer = ann | bo
type Action = append(Few, u8) | release(Few) | set_limit(Limit) | open

// The power may go in a later write than the action makes.
data Turn { writer: Writer, action: Action, writes: Few, junk: u8 }

test "journals that take turns, cut after cut, agree with a plain list" (
  room: Room,
  limit: Limit,
  turns: List<Turn>,
) {
  with Card = SimulatedCard.new(cutlog.min_card_size + room) {
    var journals = List.filled_by(2, _ => cutlog.format(limit)), log = PlainLog { limit }
    var has_missed_limit = [false, false]
    for turn in turns + turns + turns {
      writer = Int(turn.writer)
      edit journal = journals[writer]

      // If the limit has come back to its own, a journal may be stale or may carry on.
      if replace(edit has_missed_limit[writer], false) and journal.replay_limit == log.limit {
        journal.set_replay_limit(log.limit) catch Problem.stale { journal = cutlog.open() }
      }

      var allowed: List<PlainLog> = [log]
      with Card = Spoiler { writes_left: turn.writes, junk: turn.junk } {
        take_turn(edit journal, turn.action, log, edit allowed)
      } catch Fault.power_cut {}

      log = log_on_card()
      expect allowed.has(log)
      for at, other in journals {
        check_reading(other, log)
        if other.replay_limit != log.limit { has_missed_limit[at] = true }
      }
    }
  }
}

// Leaves in `allowed` what the card may hold afterward, even if the power is cut.
fn take_turn(edit journal: Journal, action: Action, log: PlainLog, edit allowed: List<PlainLog>) {
  call: Call = match action {
    :append(size, byte) => :append(List.filled(size, byte))
    :release(count) => :release(min(log.released_count + count, log.entry_count()))
    :set_limit(limit) => :set_limit(limit)
    :open => {
      journal = cutlog.open()
      return
    }
  }

  if journal.entry_count < log.entry_count()
      or journal.released_count < log.released_count
      or journal.replay_limit != log.limit {
    expect make(edit journal, call) fails Problem.stale
    journal = cutlog.open()
  }

  allowed.push(log.after(call))
  make(edit journal, call) catch Problem.full {
    // This is the most that the README says an entry can take.
    expect call is :append(entry) and journal.free_bytes() < (5 * entry.size).ceil_div(2) + 5
    allowed = [log]
    return
  }

  allowed = [log.after(call)]
}

// A journal reads the entries that it knows of, unless some have been released behind its back.
fn check_reading(journal: Journal, log: PlainLog) {
  first = journal.released_count + 1
  if journal.released_count < log.released_count {
    expect read_from(journal, first) fails Problem.stale
  } else {
    own = log.kept[..journal.entry_count - journal.released_count]
    expect read_from(journal, first) == numbered(first, own)
  }
}

// This is how the README says to collect. The cut may come too late to matter.
test "a collector that resumes after each cut gets every entry once, in order" (
  cuts: List<(Few, u8)>,
) {
  with Card = SimulatedCard.new(cutlog.min_card_size + 30) {
    _ = cutlog.format(20)
    entries = List.filled_by(12, i => check_entry(i + 1))
    var collector = Collector {}
    for (writes_left, junk) in cuts.map(((few, junk)) => (Int(few), junk)) + [(1000, u8(0))] {
      with Card = Spoiler { writes_left, junk } {
        var journal = cutlog.open()
        loop {
          collector.collect(edit journal)
          journal.append(entries.get(journal.entry_count) else break)
        }
      } catch Fault.power_cut {}
    }

    expect collector.entries == entries and cutlog.open().released_count == 12
  }
}
