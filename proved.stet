// The log's main rules. Each is on a function that makes the real call, on a card whose power may
// be cut in any write, or which may silently not keep one. What one claims of the card is what the
// next requires, so they cover any run of calls and cuts.
//
//   proofs/rules/   the rules, which are this file's parts
//   proofs/terms/   the words that they're stated in, and that card. Start with history.stet.
//   proofs/lemmas/  the steps that they and the library's own claims need
//   proofs/found/   the long searches that Stet has saved
//
// This file has to be at the top, since it stands for the modules in its own folder and below. It
// has no "pub module" line, so the package's users can't import it.
part proofs/rules/formatting, proofs/rules/changing, proofs/rules/reading
part proofs/rules/consequences, proofs/rules/any_card

import ./card { Card, Fault, Offset, blank }
import ./coding/layout { formatted_at, root_size }
import ./coding/model { Model }
import ./coding/reader { Reader }
import ./coding/record { record_of }
import ./coding/root { Root }
import ./cutlog { Bookmark, Bookmarked, Fate, Journal, Numbered, Problem, min_card_size }
import ./proofs/lemmas/card_lemmas {
  has_base_checkpoint, has_hidden_record, has_recovery_checkpoint, has_recovery_checkpoint_after,
  has_root, has_switched, keeps_log,
}
import ./proofs/lemmas/code_size
import ./proofs/terms/fragile_card { FragileCard }
import ./proofs/terms/history { History }
import ./proofs/terms/recent { model_after }
import ./proofs/terms/stream

// The most writes that a call makes. A save writes a slot, a root and the selector, and a release
// or a change of limit is just a save.
const writes_to_save = 3

// An append that saves first writes its record, which takes two writes if it goes round the ring.
const writes_to_append = 2 + writes_to_save

// A format also writes the signature and the log's blank, and the card's first byte twice.
const writes_to_format = 4 + writes_to_save

// The journal is that of the card's log, and no cut has left anything for `open` to clear. Any
// other journal is stale.
spec fn is_up_to_date(journal: Journal, history: History, card: [u8]) -> Bool {
  journal.is_for(history) and history.is_on(card)
}

// Whether the call fails with just this problem.
fn is_refused(problem: Problem, call: fn() fails Problem | Fault) -> Bool fails Fault {
  call() catch Problem(found) { return found == problem }
  false
}

// The library's calls begin with these reads. A step that says what they find splits a long proof.
// The rules repeat those steps on purpose. With a lemma in their place, the proofs of `release` and
// `entries_from` only pass by the longer search.
fn root_on(card: FragileCard) -> Root? {
  with Card = copy card { cutlog.current_root() } catch _ { none }
}

fn is_current_on(card: FragileCard, journal: Journal) -> Bool {
  with Card = copy card { journal.is_current() } catch _ { false }
}

fn reader_on(card: FragileCard, journal: Journal) -> Reader? {
  with Card = copy card { journal.reader() } catch _ { none }
}

fn fate_on(card: FragileCard, journal: Journal) -> Fate? {
  with Card = copy card { journal.fate_of_entries() } catch _ { none }
}
