// Where each part of a log is on the card.
//
//   1 byte         blank until the card has been formatted
//   4 bytes        the signature
//   1 byte         the selector, which says which side's root is current
//   3 x 273 bytes  three slots for a checkpoint, of which the current root uses one or two
//   2 x 18 bytes   two sides for a root, which take turns
//   the rest       a ring of records, end to end, and then a blank
//
// An older card, from before there were releases, has no roots and only the first two slots. Its
// selector picks a slot, and its records start where the third slot would be.
import ./checkpoint

pub const formatted_at = 0
pub const signature_at = 1
pub const selector_at = 5
pub const header_size = 6
pub const root_size = 18
pub const roots_at = header_size + 3 * checkpoint.size
pub const log_start = roots_at + 2 * root_size
pub const older_log_start = header_size + 2 * checkpoint.size

pub const signature: [u8] = "CUT2"
pub const older_signature: [u8] = "CUT1"

pub table Slot | at: Size {
  first        | header_size
  second       | header_size + checkpoint.size
  third        | header_size + 2 * checkpoint.size
}

pub spec fn Slot.on(self, card: [u8]) -> [u8] {
  require @at + checkpoint.size <= card.size

  card[@at..@at + checkpoint.size]
}

// Filling a slot can't touch the header, the roots, the records or another slot.
claim every slot: Slot {
  header_size <= slot.at and slot.at + checkpoint.size <= roots_at
}

claim every slot: Slot {
  every other: Slot {
    slot == other or slot.at + checkpoint.size <= other.at or other.at + checkpoint.size <= slot.at
  }
}

pub table Side | at: Size             | selector: u8 {
  left         | roots_at             | 0x00
  right        | roots_at + root_size | 0xff
}

// Filling a side can't touch the slots or the records, and its selector picks it.
claim every side: Side { roots_at <= side.at and side.at + root_size <= log_start }
claim every side: Side { Side.selected_by(side.selector) == side }

// A cut can leave any value in the selector, so every value picks a side. The bits vote, so that
// one that's flipped later can't bring back the root before, unless a cut tore the selector.
pub fn Side.selected_by(selector: u8) -> Side {
  claim every side: Side {
    if (selector ^ side.selector).count_ones() <= 1 { result == side }
  }

  if selector.count_ones() < 4 { :left } else { :right }
}

pub fn Side.other(self) -> Side {
  // Filling the other side can't touch this one.
  claim result.at + root_size <= @at or @at + root_size <= result.at

  if self is :left { :right } else { :left }
}
