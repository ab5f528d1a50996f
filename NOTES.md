# Notes

## Open questions about the spec
- **Must the log survive damage that isn't from a cut?** The spec only names cuts, so the layout spends no bytes on it. These cases lose acknowledged entries, and closing them would take more bytes or writes:
  - A damaged record since the last save can look just like a cut one, wherever it is. `open` then drops it and all that follow, with no warning. With the demo's entries, one flipped bit does that about 12% of the time in the last record, 2.5% in the one before, 1% in the one before that, and less further back. A mark that turns blank always does. Cure: a length or a longer checksum in each record.
  - A damaged selector can pick the older saved model, which drops the entry that made the last save and all that follow, with no warning. That takes four or more flipped bits, but only one may do if a cut tore the selector at the last save. Cure: `open` could copy the current model to the other slot and mend a torn selector.
  - A first byte that turns to 0xff says "not formatted", so a device formats over its log.
  - A damaged record before the last save hides every later entry, yet `open` and `append` still succeed. Only reading reports it, so a device that never reads won't know. Cure: keep saved models among the records, to start again from.
- **May two tasks use one card at once?** No, and nothing stops them. Two cores that appended together were acknowledged, and left the log damaged. A lock would have to be part of `Card`.
- **Which bytes does the replay limit count,** those on the card or those of the text? It bounds both, so it holds on either reading.
- **What does a cut do to the card?** We assume a card whose bytes can be rewritten one by one, like an EEPROM. A write that's cut may leave anything in the bytes that it was given, and changes no others. Flash that must be erased in blocks would need another layout.
- **May an entry appear if its append was cut?** Yes, but only whole. The power can go between the last byte and the acknowledgement, and no format can rule that out.
- **What happens when the card fills up?** The entry is refused. Old entries are never dropped to make room.
- **May an append read as much as recovery does?** It does, since nothing less shows that the card wasn't formatted again behind a journal's back. So with a limit as large as the card, the time to fill it grows with the square of its size: 4 MB takes about 40 s, against 0.07 s with a limit of 4,096. A count of formats on the card would avoid that, but would change the bytes of existing cards.
- **Must a journal notice every format when it reads?** It misses one if the new log starts with as many entries in as many bytes, with the same byte frequencies and the same records since the last save. So with a limit of 0, it can read "fuel 14%" from the new log where it wrote "fuel 41%". If the new log is damaged, it may read entries of either log. A count of formats on the card would settle the first case.
- **What if a card holds something else, but its first byte is 0xff?** It opens as "not formatted", so a device formats over it. A cut while formatting can leave anything in the rest of the header, so only the first byte can say.

## Rules that must always hold
1. An entry that was acknowledged reads back exactly, and in order, wherever the power is cut, and whichever journal acknowledged it. Only a later format drops it.
2. A half-written entry never appears.
3. Recovery never replays more than the chosen number of bytes.
4. A cut costs nothing that was learned: later entries take the same bytes as if the power had stayed on.
5. Each entry is sealed with the shortest ending that the range coder allows.
6. An entry that's refused leaves the card and the model as they were.
7. After a cut while formatting, a card opens exactly as it did just before that format, or as "not formatted", or as the empty log with the new limit. That goes for any card, and any number of cuts in a row.
8. However often the power goes, a device that begins with a new card and starts as the README shows gets a working log once the power stays on.
9. Once a card has said that it isn't formatted, no earlier entry comes back.
10. An entry that has room is accepted, unless the journal is stale or the card fails.
11. No card's contents make a call panic.

## Other rules
- The replay limit is chosen when the card is formatted, and is kept on it. It may be 0, and then every entry saves the model.
- An entry may be empty, or longer than the replay limit. One that would pass the limit is committed by saving the model after it, and takes one more byte.
- The model learns from an entry once that entry is committed, so the first entry isn't compressed. When a count would pass 255, all are halved, and a byte that was seen is never forgotten.
- Reading decodes the whole log from its start. The limit is on recovery, and not on reading.
- `open` writes only to clear a mark that a cut has torn.
- An entry that one `open` has left out never appears later.
- A journal only appends if `open` would give that same journal. After another journal's entry, a format, or damage to what recovery reads, it fails with `:stale`.
- Formatting doesn't wipe the old records' bytes, but nothing reads them unless the new log is damaged. A journal that has only fallen behind reads the entries that it knows of, which takes twice as long. If one of those is damaged, it may fail with `:stale` and visit none.
- A card has from 553 bytes to just under 4 GiB.
- Damage that isn't from a cut is reported as `:damaged` or `:not_a_log`, and isn't repaired, except as the first open question says. A journal that was open before the damage may say `:stale` instead. A record's checksum is one byte, so since the last save, up to about one damaged record in 255 reads as another entry.
