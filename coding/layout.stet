// Where each part of a log is on the card.
//
//   1 byte         blank until the card has been formatted
//   4 bytes        the signature
//   1 byte         the selector, which says which slot is current
//   2 x 273 bytes  two slots for a checkpoint, which take turns
//   the rest       the records, end to end, and then a blank
import ./checkpoint

pub const formatted_at = 0
pub const signature_at = 1
pub const selector_at = 5
pub const header_size = 6
pub const log_start = header_size + 2 * checkpoint.size

pub const signature: [u8] = "CUT1"

pub table Slot | at: Size                      | selector: u8 {
  first        | header_size                   | 0x00
  second       | header_size + checkpoint.size | 0xff
}

// Filling a slot can't touch the header or the records, and its selector picks it.
claim every slot: Slot {
  header_size <= slot.at and slot.at + checkpoint.size <= log_start
}

claim every slot: Slot { Slot.selected_by(slot.selector) == slot }

// A cut can leave any value in the selector, so every value picks a slot. The bits vote, so that
// one that's flipped later can't bring back the older checkpoint, unless a cut tore the selector.
pub fn Slot.selected_by(selector: u8) -> Slot {
  claim every slot: Slot {
    if (selector ^ slot.selector).count_ones() <= 1 { result == slot }
  }

  if selector.count_ones() < 4 { :first } else { :second }
}

pub fn Slot.other(self) -> Slot {
  // Filling the other slot can't touch this one.
  claim result.at + checkpoint.size <= @at or @at + checkpoint.size <= result.at

  if self is :first { :second } else { :first }
}
