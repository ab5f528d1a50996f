// Where things are on a card, and their sizes. These are written out, and not taken from
// coding/layout.stet, so that a slip there can't move them too.
pub const formatted_at = 0
pub const signature_at = 1
pub const selector_at = 5
pub const header_size = 6

// This is what the selector holds once a save has switched it from the left root.
pub const right_selector: u8 = 0xff

// A checkpoint and a root each end with a checksum of the rest.
pub const checkpoint_size = 273
pub const root_size = 18
pub const checksum_size = 4

// A format fills the first slot and the left root.
pub const first_slot_at = 6
pub const third_slot_at = 552
pub const left_root_at = 825
pub const log_start = 861
pub const older_log_start = 552

// These count from the start of a checkpoint, and the last from that of a root.
pub const limit_field = 0
pub const end_field = 4
pub const entry_count_field = 8
pub const released_count_field = 4

// A save writes a checkpoint, a root and last of all the selector.
pub const save_size = checkpoint_size + root_size + 1

// Where the records of the five start and end, if no entry has saved the model. Each that does
// moves its own record and the later ones on by a byte.
pub const second_of_five = 867
pub const third_of_five = 872
pub const fourth_of_five = 878
pub const end_of_five = 888
