// Gets what can be had from a damaged log.
part of cutlog

// Visits the kept entries of a log that may not open, oldest first, each with its number. If it
// meets damage it fails with :damaged, having visited those before it.
pub fn salvage<E>(visit: fn(Int, [u8]) fails E) fails E | Problem | Fault uses Card {
  claim never uses Card.write except [visit]

  // A recovery that fails leaves the journal of all the entries before the damaged one.
  var journal = journal_at_checkpoint(current_root()), damage: Problem? = none
  _ = journal.recover() catch Problem(problem) { damage = problem }
  journal.visit_from(journal.released_count + 1, visit)
  if damage is some(problem) { fail problem }
}
