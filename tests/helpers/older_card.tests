// A slow model of the version before releases. It keeps its own numbers, so that no slip in the
// library's layout can change it too.
import cutlog/card { Offset, SimulatedCard, blank }
import ../../coding/checkpoint { Checkpoint }
import ../../coding/model { Model }
import ../../coding/record

// Lays the entries out as that version did.
pub fn older_card(size: Offset, replay_limit: Offset, entries: [List<u8>]) -> SimulatedCard {
  var bytes = List.filled(size, blank), buffer = List<u8>(), card_bytes = 0, text_bytes = 0
  var log = Checkpoint { replay_limit, end_address: 552, entry_count: 0, model: Model {} }
  bytes[..6].copy_from([0, 'C', 'U', 'T', '1', 0])
  bytes[6..279].copy_from(checkpoint.encode(log))
  for entry in entries {
    record.encode(log.model, entry, edit buffer)
    card_bytes += buffer.size - 1
    text_bytes += entry.size
    is_saved = max(card_bytes, text_bytes) > replay_limit
    if is_saved { log.end_address += 1 }
    bytes[log.end_address..log.end_address + buffer.size].copy_from(buffer)
    log.end_address += buffer.size - 1
    log.entry_count += 1
    log.model.learn(entry)
    if is_saved {
      bytes[5] = ~bytes[5]
      at = if bytes[5] == 0 { 6 } else { 279 }
      bytes[at..at + 273].copy_from(checkpoint.encode(log))
      (card_bytes, text_bytes) = (0, 0)
    }
  }

  SimulatedCard.holding(bytes)
}
