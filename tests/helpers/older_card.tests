// A slow model of the version before releases. It keeps its own numbers, so that no slip in the
// library's layout can change it too.
import cutlog/card { Offset, SimulatedCard, blank }
import ../../coding/checkpoint { Checkpoint }
import ../../coding/model { Model }
import ../../coding/record

const selector_at = 5
const slot_size = 273
const first_slot_at = 6
const second_slot_at = 279
const records_at = 552

// Lays the entries out as that version did.
pub fn older_card(size: Offset, replay_limit: Offset, entries: [List<u8>]) -> SimulatedCard {
  var bytes = List.filled(size, blank), buffer = List<u8>(), card_bytes = 0, text_bytes = 0
  var log = Checkpoint { replay_limit, end_address: records_at, entry_count: 0, model: Model {} }
  bytes[..first_slot_at].copy_from([0, 'C', 'U', 'T', '1', 0])
  bytes[first_slot_at..second_slot_at].copy_from(checkpoint.encode(log))
  for entry in entries {
    record.encode(log.model, entry, edit buffer)
    card_bytes += buffer.size - 1
    text_bytes += entry.size
    is_saved = max(card_bytes, text_bytes) > replay_limit
    if is_saved { log.end_address += 1 }
    bytes[log.end_address..log.end_address + buffer.size].copy_from(buffer)
    log.end_address += buffer.size - 1
    log.entry_count += 1
    log.model.learn(entry)
    if is_saved {
      bytes[selector_at] = ~bytes[selector_at]
      at = if bytes[selector_at] == 0 { first_slot_at } else { second_slot_at }
      bytes[at..at + slot_size].copy_from(checkpoint.encode(log))
      (card_bytes, text_bytes) = (0, 0)
    }
  }

  SimulatedCard.holding(bytes)
}
