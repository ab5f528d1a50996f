// Formats cards, with and without cuts, and checks what opening them then says.
import cutlog { Journal, Problem }
import cutlog/card { Card, Fault, Offset, SimulatedCard, blank }
import ../demo/clinic
import ./helpers/bytes { flip }
import ./helpers/faulty_cards { Spoiler }
import ./helpers/logs { append_all, card_of_all, card_with_log, fuel }
import ./helpers/older_card { older_card }
import ./helpers/places { header_size, log_start, older_log_start }

const card_size = 4096

with Card = SimulatedCard.new(card_size)

data Opened { replay_limit: Offset, entries: List<List<u8>>, free_bytes: Offset }
type Answer = log(Opened) | refused(Problem)

const not_formatted = Answer.refused(:not_formatted)

fn empty_log(replay_limit: Offset) -> Answer {
  :log(Opened { replay_limit, entries: [], free_bytes: card_size - log_start - 1 })
}

// Opening may write to the card, so this opens a copy.
fn answer_of(card: SimulatedCard) -> Answer {
  with Card = SimulatedCard.holding(card.bytes) {
    journal = cutlog.open() catch Problem(problem) { return :refused(problem) }
    entries = journal.entries() catch Problem(problem) { return :refused(problem) }
    :log(Opened { replay_limit: journal.replay_limit, entries, free_bytes: journal.free_bytes() })
  }
}

// This is how the README says that a device should start.
fn start_up() -> Journal {
  cutlog.open() catch Problem.not_formatted { cutlog.format(replay_limit: 512) }
}

fn fuel_log() -> SimulatedCard { card_with_log(card_size, 11, fuel) }

fn either_fuel_log() -> SimulatedCard { each(fuel_log(), older_card(card_size, 11, fuel)) }

fn formatted(take card: SimulatedCard) -> SimulatedCard {
  with Card = edit card { _ = cutlog.format(512) }
  card
}

fn bytes_to_format(card: SimulatedCard) -> Size {
  formatted(card).bytes_written - card.bytes_written
}

fn cut_format(edit card: SimulatedCard, cut_at: Size, torn: u8? = none) {
  card.cut_power_after(cut_at, torn)
  with Card = edit card { expect cutlog.format(512) fails Fault.power_cut }
  card.restore_power()
}

test "a card that has no log says why" {
  expect cutlog.open() fails Problem.not_formatted
  Card.write(0, "PK")
  expect cutlog.open() fails Problem.not_a_log
  with Card = SimulatedCard.new(each(0, cutlog.min_card_size - 1)) {
    expect cutlog.format(256) fails Problem.card_too_small
    expect cutlog.open() fails Problem.card_too_small
  }
}

test "formatting drops the old log" {
  var journal = cutlog.format(256)
  journal.append("old")
  _ = cutlog.format(256)
  expect cutlog.open().entries() == []
}

test "a cut while formatting leaves the old log, no log or an empty one" {
  entries = clinic.entries(5)
  used = card_with_log(card_size, 60, entries)
  torn: u8? = each(none, some(0x00), some(0xff), some(0x5a))
  var uncut = copy used
  with Card = edit uncut { _ = cutlog.format(90) }
  size = uncut.bytes_written - used.bytes_written
  for cut_at in 0..size {
    var card = copy used
    card.cut_power_after(cut_at, torn)
    with Card = edit card { expect cutlog.format(90) fails Fault.power_cut }
    card.restore_power()
    with Card = edit card {
      if cut_at == 0 and torn != blank {
        expect cutlog.open().entries() == entries
      } else if cut_at == size - 1 and (torn else blank) != blank {
        expect cutlog.open().entries() == []
      } else {
        expect cutlog.open() fails Problem.not_formatted
      }
    }
  }
}

test "a device starts after a cut in the first byte of formatting a new card" {
  var card = SimulatedCard.new(card_size)
  cut_format(edit card, 0, u8(each(0..256)))
  expect [not_formatted, empty_log(512)].has(answer_of(card))
  with Card = edit card {
    var journal = start_up()
    journal.append("fuel 40%")
    expect cutlog.open().entries() == [copy "fuel 40%".bytes]
  }
}

test "a device starts on a card of zeros, after a cut at any byte" {
  set_time_limit(120s)
  expect answer_of(card_of_all(0)) == not_formatted
  cut_at = each(0..bytes_to_format(card_of_all(0)))
  for torn in 0..256 {
    var card = card_of_all(0)
    card.cut_power_after(cut_at, u8(torn))
    with Card = edit card { expect start_up() fails Fault.power_cut }
    card.restore_power()
    with Card = edit card { _ = start_up() }
    expect answer_of(card) == empty_log(512)
  }
}

test "a second cut doesn't make a half-formatted card look damaged" {
  var card = SimulatedCard.new(card_size)
  cut_format(edit card, 100)
  cut_format(edit card, 0, 0x00)
  expect [not_formatted, empty_log(512)].has(answer_of(card))
}

test "a second cut doesn't bring back any of a half-formatted log" {
  var card = either_fuel_log()
  old_log = answer_of(card)
  expect old_log is :log(log) and log.entries == fuel and log.replay_limit == 11

  cut_format(edit card, each(0..bytes_to_format(card)))
  first = answer_of(card)
  expect [old_log, not_formatted, empty_log(512)].has(first)

  cut_format(edit card, 0, 0x00)
  expect [first, not_formatted, empty_log(512)].has(answer_of(card))
}

test "a format that isn't cut leaves the empty log, with the new limit" {
  expect answer_of(formatted(either_fuel_log())) == empty_log(512)
}

test "one byte of other data among zeros is noticed, if it's from byte 1 to byte 278" {
  var card = card_of_all(0)
  at = each(0..300)
  with Card = edit card { flip(at) }
  expect answer_of(card) == if 1 <= at <= 278 { :refused(:not_a_log) } else { not_formatted }
}

test "a log whose header has turned to zeros isn't taken for a new card" {
  var bytes = copy either_fuel_log().bytes
  for at in 0..header_size { bytes[at] = 0 }
  expect answer_of(SimulatedCard.holding(bytes)) == :refused(:not_a_log)
}

test "a card of zeros that's too small to format says so" {
  card = card_of_all(0, each(older_log_start, older_log_start + 1, log_start))
  expect answer_of(card) == :refused(:card_too_small)
}

test "a card that holds something else never looks damaged while it's formatted" {
  var card = card_of_all(0)
  with Card = edit card { Card.write(0, "name,dose,ward") }
  not_a_log = Answer.refused(:not_a_log)
  expect answer_of(card) == not_a_log
  expect answer_of(formatted(card)) == empty_log(512)

  torn: u8? = each(none, some(0x00), some(0xff), some(0x5a))
  cut_format(edit card, each(0..bytes_to_format(card)), torn)
  expect [not_a_log, not_formatted, empty_log(512)].has(answer_of(card))
}

test "the bytes that drop the old log and start the new one may be torn to any value" {
  var card = either_fuel_log()
  old_log = answer_of(card)
  (is_first, torn) = (each(true, false), u8(each(0..256)))
  cut_format(edit card, if is_first { 0 } else { bytes_to_format(card) - 1 }, torn)
  if torn == blank {
    expect answer_of(card) == not_formatted
  } else {
    expect answer_of(card) == if is_first { old_log } else { empty_log(512) }
  }
}

type FewWrites = Int where 0 <= it <= 9
type FewBytes = Int where 0 <= it <= 320

// A cut either spoils the whole of a write, or tears one byte. It may come too late to matter.
type Cut = spoils(FewWrites, u8) | tears(FewBytes, u8?)

// Sets the cut to come. It needs both the card and the Spoiler that this returns to go over it.
fn arrange(cut: Cut, edit card: SimulatedCard) -> Spoiler {
  match cut {
    :spoils(writes_left, junk) => Spoiler { writes_left, junk }
    :tears(cut_at, torn) => {
      card.cut_power_after(cut_at, torn)
      Spoiler { writes_left: Size.max_items(), junk: 0 }
    }
  }
}

type Start = new | holding_a_log | older | filled(u8)

// These reach a little way into the records.
type Place = Int where 0 <= it < log_start + 48

test "on any card, cut after cut, a format changes nothing, or leaves no log or the empty one" (
  start: Start,
  damage: List<(Place, u8)>,
  formats: List<(Offset, Cut)>,
) {
  var bytes = match start {
    :new => copy SimulatedCard.new(card_size).bytes
    :holding_a_log => copy fuel_log().bytes
    :older => copy older_card(card_size, 11, fuel).bytes
    :filled(byte) => List.filled(card_size, byte)
  }

  if each(false, true) {
    for (at, byte) in damage { bytes[at] = byte }
  }

  var card = SimulatedCard.holding(bytes)
  for (limit, cut) in formats {
    var allowed: List<Answer> = [empty_log(limit)]
    before = answer_of(card)
    var spoiler = arrange(cut, edit card)
    with Card = edit card, Card = edit spoiler {
      _ = cutlog.format(limit) catch Fault.power_cut { allowed += [before, not_formatted] }
    }

    card.restore_power()
    expect allowed.has(answer_of(card))
  }
}

test "however often the power goes, a device with no log gets one, and no old entry comes back" (
  cuts: List<Cut>,
) {
  var card = each(SimulatedCard.new(card_size), card_of_all(0), fuel_log()), acknowledged = 0
  if answer_of(card) is :log(_) { cut_format(edit card, 1) }
  expect answer_of(card) == not_formatted

  entries = clinic.entries(3)
  for cut in cuts {
    var spoiler = arrange(cut, edit card)
    with Card = edit card, Card = edit spoiler {
      var journal = start_up()
      expect acknowledged <= journal.entry_count <= entries.size
      expect journal.entries() == entries[..journal.entry_count]
      for entry in entries[journal.entry_count..] {
        journal.append(entry)
        acknowledged = journal.entry_count
      }
    } catch Fault.power_cut {}

    card.restore_power()
  }

  with Card = edit card {
    var journal = start_up()
    expect acknowledged <= journal.entry_count <= entries.size
    append_all(edit journal, entries[journal.entry_count..])
    expect cutlog.open().entries() == entries
  }
}
