// Journals take turns on one card, in generated runs, and are checked against a plain list.
import cutlog { Journal, Problem }
import cutlog/card { Card, Fault, SimulatedCard }
import ./helpers/faulty_cards { Spoiler }
import ./helpers/plain_log { Call, PlainLog, log_on_card, make }
import ./helpers/reading { numbered, read_from }

with Card = SimulatedCard.new(4096)

type Trio = ann | bo | cy

test "writers that share a card lose nothing, however they take turns" (
  limit: u8,
  turns: List<(Trio, u8)>,
) {
  _ = cutlog.format(limit)
  var journals = List.filled_by(3, _ => cutlog.open()), kept = List<List<u8>>()
  for (writer, size) in turns {
    edit journal = journals[Int(writer)]
    entry = List.filled(size % 32, u8(Int(writer)))
    if journal.entry_count < kept.size {
      expect journal.append(entry) fails Problem.stale
      journal = cutlog.open()
    }

    journal.append(entry)
    kept.push(entry)
  }

  expect cutlog.open().entries() == kept
}

// The ring is so small that most runs fill it, and go round it.
type Room = Int where 0 <= it <= 60
type Few = Int where 0 <= it <= 8
type Limit = Int where 0 <= it <= 40
type Pair = ann | bo
type Action = append(Few, u8) | release(Few) | set_limit(Limit) | open

// The power may go in a later write than the action makes.
data Turn { writer: Pair, action: Action, writes: Few, junk: u8 }

test "journals that take turns, cut after cut, agree with a plain list" (
  room: Room,
  limit: Limit,
  turns: List<Turn>,
) {
  with Card = SimulatedCard.new(cutlog.min_card_size + room) {
    var journals = List.filled_by(2, _ => cutlog.format(limit)), log = PlainLog { limit }
    var has_missed_limit = [false, false]
    for turn in turns + turns + turns {
      writer = Int(turn.writer)
      edit journal = journals[writer]

      // If the limit has come back to its own, a journal may be stale or may carry on.
      if replace(edit has_missed_limit[writer], false) and journal.replay_limit == log.limit {
        journal.set_replay_limit(log.limit) catch Problem.stale { journal = cutlog.open() }
      }

      var allowed: List<PlainLog> = [log]
      with Card = Spoiler { writes_left: turn.writes, junk: turn.junk } {
        take_turn(edit journal, turn.action, log, edit allowed)
      } catch Fault.power_cut {}

      log = log_on_card()
      expect allowed.has(log)
      for at, other in journals {
        check_reading(other, log)
        if other.replay_limit != log.limit { has_missed_limit[at] = true }
      }
    }
  }
}

// Leaves in `allowed` what the card may hold afterward, even if the power is cut.
fn take_turn(edit journal: Journal, action: Action, log: PlainLog, edit allowed: List<PlainLog>) {
  call: Call = match action {
    :append(size, byte) => :append(List.filled(size, byte))
    :release(count) => :release(min(log.released_count + count, log.entry_count()))
    :set_limit(limit) => :set_limit(limit)
    :open => {
      journal = cutlog.open()
      return
    }
  }

  if journal.entry_count < log.entry_count()
      or journal.released_count < log.released_count
      or journal.replay_limit != log.limit {
    expect make(edit journal, call) fails Problem.stale
    journal = cutlog.open()
  }

  allowed.push(log.after(call))
  make(edit journal, call) catch Problem.full {
    // This is the most that the README says an entry can take.
    expect call is :append(entry) and journal.free_bytes() < (5 * entry.size).ceil_div(2) + 5
    allowed = [log]
    return
  }

  allowed = [log.after(call)]
}

// A journal reads the entries that it knows of, unless some have been released behind its back.
fn check_reading(journal: Journal, log: PlainLog) {
  first = journal.released_count + 1
  if journal.released_count < log.released_count {
    expect read_from(journal, first) fails Problem.stale
  } else {
    own = log.kept[..journal.entry_count - journal.released_count]
    expect read_from(journal, first) == numbered(first, own)
  }
}
