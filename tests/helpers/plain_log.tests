// A slow model of a log, and ways to make its calls on a real one.
import cutlog { Journal }
import cutlog/card { Card, Fault, Offset, SimulatedCard }
import ./reading { numbered }

// All that a log should hold, as a plain list.
pub data PlainLog { limit: Offset, released_count: Int = 0, kept: List<List<u8>> = [] }

pub type Call = append(List<u8>) | release(Int) | set_limit(Offset)

pub fn PlainLog.entry_count(self) -> Int { @released_count + @kept.size }

pub fn PlainLog.after(self, call: Call) -> PlainLog {
  match call {
    :append(entry) => PlainLog { ..self, kept: @kept + [entry] }
    :release(through) if through <= @released_count => self
    :release(through) => PlainLog {
      ..self,
      released_count: through,
      kept: @kept[through - @released_count..],
    }
    :set_limit(limit) => PlainLog { ..self, limit }
  }
}

pub fn make(edit journal: Journal, call: Call) {
  match call {
    :append(entry) => journal.append(entry)
    :release(through) => journal.release(through)
    :set_limit(limit) => journal.set_replay_limit(limit)
  }
}

// Opens the log, and checks that recovery kept to the limit.
pub fn log_on_card() -> PlainLog {
  journal = cutlog.open()
  limit = journal.replay_limit
  expect journal.replay.card_bytes <= limit and journal.replay.text_bytes <= limit
  found = journal.entries_from(journal.released_count + 1)
  log = PlainLog {
    limit,
    released_count: journal.released_count,
    kept: found.map(item => item.entry),
  }

  expect found == numbered(log.released_count + 1, log.kept)
  expect journal.entry_count == log.entry_count()
  log
}

pub fn after_call(take card: SimulatedCard, call: Call) -> SimulatedCard {
  with Card = edit card {
    var journal = cutlog.open()
    make(edit journal, call)
  }

  card
}

pub fn after_cut(take card: SimulatedCard, call: Call, cut_at: Size, torn: u8?) -> SimulatedCard {
  card.cut_power_after(cut_at, torn)
  with Card = edit card {
    var journal = cutlog.open()
    expect make(edit journal, call) fails Fault.power_cut
  }

  card.restore_power()
  card
}

// Cuts the call at each of its bytes, and tears that byte to each value. The log is then as it was
// before the call or after it, stays so, and can still take the call.
pub fn check_all_or_nothing(start: SimulatedCard, call: Call, before: PlainLog, after: PlainLog) {
  cut_at = each(0..after_call(start, call).bytes_written - start.bytes_written)
  for torn in 0..256 {
    with Card = after_cut(start, call, cut_at, u8(torn)) {
      found = log_on_card()
      expect found == before or found == after
      expect log_on_card() == found
      var journal = cutlog.open()
      make(edit journal, call)
      expect log_on_card() == after
    }
  }
}
