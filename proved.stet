// The log's main rules. Each is on a function that makes the real call, on a card whose power may
// be cut in any write, or which may silently not keep one. What one claims of the card is what the
// next requires, so they cover any run of calls and cuts.
//
//   proofs/rules/   the rules, which are this file's parts
//   proofs/terms/   the words that they're stated in, and that card. Start with history.stet.
//   proofs/lemmas/  the steps that they and the library's own claims need
//   proofs/found/   the long searches that Stet has saved
//
// This file has to be at the top, since it stands for the modules in its own folder and below. It
// has no "pub module" line, so the package's users can't import it.
part proofs/rules/formatting, proofs/rules/changing, proofs/rules/reading
part proofs/rules/consequences, proofs/rules/any_card

import ./card { Card, Fault, Offset, blank }
import ./coding/layout { formatted_at }
import ./coding/model { Model }
import ./coding/reader { Reader }
import ./coding/record { record_of }
import ./coding/root { Root }
import ./cutlog { Bookmark, Bookmarked, Journal, Numbered, Problem, min_card_size }
import ./proofs/lemmas/card_lemmas {
  has_base_checkpoint, has_hidden_record, has_recovery_checkpoint, has_recovery_checkpoint_after,
  has_switched, keeps_log,
}
import ./proofs/lemmas/code_size
import ./proofs/terms/fragile_card { FragileCard }
import ./proofs/terms/history { History }
import ./proofs/terms/recent { model_after }
import ./proofs/terms/stream

// The library's calls begin with these reads. A step that says what they find splits a long proof.
fn root_on(card: FragileCard) -> Root? {
  with Card = copy card { cutlog.current_root() } catch _ { none }
}

fn is_current_on(card: FragileCard, journal: Journal) -> Bool {
  with Card = copy card { journal.is_current() } catch _ { false }
}

fn reader_on(card: FragileCard, journal: Journal) -> Reader? {
  with Card = copy card { journal.reader() } catch _ { none }
}
