// Whatever the card holds, no call panics or hangs, or goes past the card's end.
part of proved

pub fn open_any(edit card: FragileCard) -> Journal fails Problem | Fault {
  claim never panics
  claim terminates

  with Card = edit card { cutlog.open() }
}

pub fn append_to_any(edit card: FragileCard, edit journal: Journal, entry: [u8])
    fails Problem | Fault {
  claim never panics
  claim terminates

  with Card = edit card { journal.append(entry) }
}

pub fn release_on_any(edit card: FragileCard, edit journal: Journal, through: Int)
    fails Problem | Fault {
  claim never panics
  claim terminates

  with Card = edit card { journal.release(through) }
}

pub fn set_limit_on_any(edit card: FragileCard, edit journal: Journal, replay_limit: Offset)
    fails Problem | Fault {
  claim never panics
  claim terminates

  with Card = edit card { journal.set_replay_limit(replay_limit) }
}

pub fn entries_of_any(card: FragileCard, journal: Journal) -> List<List<u8>> fails Problem | Fault {
  claim never panics
  claim terminates

  with Card = copy card { journal.entries() }
}

pub fn entries_from_any(card: FragileCard, journal: Journal, first: Int) -> List<Numbered>
    fails Problem | Fault {
  claim never panics
  claim terminates

  with Card = copy card { journal.entries_from(first) }
}

pub fn entries_after_any(
  card: FragileCard,
  journal: Journal,
  bookmark: Bookmark,
) -> List<Bookmarked> fails Problem | Fault {
  claim never panics
  claim terminates

  with Card = copy card { journal.entries_after(bookmark) }
}

pub fn oldest_bookmark_of_any(card: FragileCard, journal: Journal) -> Bookmark
    fails Problem | Fault {
  claim never panics
  claim terminates

  with Card = copy card { journal.oldest_bookmark() }
}

pub fn salvage_any(card: FragileCard) fails Problem | Fault {
  claim never panics
  claim terminates

  with Card = copy card {
    cutlog.salvage((_, _) => {})
  }
}
