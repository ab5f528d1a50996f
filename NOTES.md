# Notes

## Rules that must always hold
1. An entry that was acknowledged reads back exactly, in order and under its own number, through any cuts and calls by any journal. Only a format, or a release that asked for it, drops it. Numbers go from 1 after a format, and are never changed or reused.
2. Nothing else ever appears as an entry: not a half-written one, leftover bytes, a released one, or one from before the card said that it wasn't formatted.
3. Recovery never replays more than the log's limit, even just after that's lowered. `open` reads at most 298 bytes besides.
4. No cut, release or change of limit costs anything that was learned. After a cut, later entries take the same bytes as if the power had stayed on. After the other two, they may differ by the one byte that a save adds.
5. Each entry is sealed with the shortest ending that the range coder allows, and never takes more than the README says that it can.
6. An entry that needs no more than the free bytes is accepted, wherever they lie, unless the journal is stale, the card is an older one or fails, or numbers have run out.
7. A release and a change of limit both work on a full card. A release at once frees just what its entries took. A change of limit leaves the entries, their numbers, the released count and the free bytes as they were.
8. After a cut, a release or a change of limit has been made in full or not at all, and once `open` has said which, that stands.
9. After any number of cuts while formatting, any card opens exactly as it did just before the last of those formats, or as "not formatted", or as the empty log with the new limit. A device that begins with a new card, and starts as the README shows, gets a working log once the power stays on.
10. An append, a release or a change of limit that's refused leaves the card and the journal as they were. Setting the limit that the log already has writes nothing.
11. No append, release, change of limit or format is acknowledged unless the card kept all that it wrote. A write that isn't kept leaves the log as a cut in it would.
12. Collecting as the README shows gets every entry once, and never releases one that it didn't get, within the README's limit on telling logs apart. Appends, releases, changes of limit and cuts never make it fail with `:other_log`.
13. `salvage` writes nothing, and gives every kept entry before a damaged record. On a sound card it gives just what opening and reading would.
14. An older card, from before there were releases, opens and gives its entries, whatever its size.
15. No card's contents make a call panic.
16. The time to open, append or read doesn't grow with how much has been released.

## Other rules
- The replay limit is kept on the card. It may be 0, and then every entry saves the model.
- The entries since the last save count toward a new limit as they did toward the old. If they already pass it, the change itself saves the model after them, which takes no room, and the replay is then 0.
- An entry may be empty, or longer than the replay limit. One that would pass the limit is committed by saving the model after it.
- The model learns from an entry once that entry is committed, so the first entry isn't compressed. When a count would pass 255, all are halved, and a byte that was seen is never forgotten.
- Reading decodes from the oldest kept entry, whichever number it's asked for. The limit is on recovery, and not on reading.
- `open` clears a half-written entry on an older card too.
- A journal is up to date only if `open` would give that same journal. So it's stale after another journal's entry, release or change of limit, a format, or damage to what recovery reads. If the limit is changed and then changed back, it may be stale or may carry on.
- `:stale` comes before any other refusal, and `:older_card` comes next, even for releasing through 0 or setting the limit that the log has. Releasing through a negative number is treated like 0.
- A journal that has only fallen behind in appends or changes of limit takes twice as long to read, and judges a number by its own count. If one of its entries is damaged, it may fail with `:stale` and visit none.
- Since `entries_after` checks for `:released` before `:other_log`, another log that has released past the bookmark's number says `:released`. If a kept entry can't be read, it gives none of them.
- Neither formatting nor releasing wipes the old records' bytes, but nothing reads them as entries unless the log is damaged.
- Once a log has released anything, a copy of it on a card of another size opens as `:damaged`, since its records may go round the card's end.
- Damage that isn't from a cut is reported as `:damaged` or `:not_a_log`, and isn't repaired, except as the limits say. A journal that was open before the damage may say `:stale` instead.

### Limits
These are the ones that the README doesn't state.
- **Damage that isn't from a cut** can lose acknowledged entries:
  - A damaged record since the last save can look just like a cut one. `open` then drops it and all that follow, with no warning. With the demo's entries, one flipped bit does that about 12% of the time in the last record, 2.5% in the one before, 1% in the one before that, and less further back. A mark that turns blank always does. Their numbers are then used again.
  - A damaged selector can undo the last save, release or change of limit, with no warning. Undoing a save drops the entry that made it and all that follow. Undoing a release brings its entries back, or reads as damage if their room was reused. Undoing a change of limit brings the old limit back, or reads as damage if there's now more to replay than that allows. It can also undo a format, which brings the old log back in place of the new, or finish a cut save, release or change of limit that `open` had left out. Any of those takes four or more flipped bits, but only one may do if a cut tore the selector.
  - Other damage since the last save stops the log from opening.
  - A damaged record before the last save hides every later entry, and so does damage to the model that the last release saved. `open` and `append` still succeed. Only reading, salvaging and releasing report it, and nothing from there on can be released, so only a format frees that room.
  - A release that stops short of the last save checks only each record's one-byte checksum, so it can pass a damaged record that reads as another entry.
- **Damage can also give entries that aren't the log's:**
  - A damaged record that passes for another entry, as the README describes for `salvage`, can also be visited by `each` and `each_from` before they fail with `:damaged`. If it's since the last save, any call can give it, with no failure if it's the last record.
  - One damaged byte at the end of a log that was just formatted can bring back the old log's entries, with no warning.
- **Two flipped bits in the signature can make a card pass for an older one.** `open` then succeeds and says that nothing is released, and changes fail with `:older_card`. Only reading says `:damaged`.
- **One wrong read during `open` can lose entries for good,** though the card was whole. If it makes a record look like a cut one, `open` clears that record's mark, which drops it and all that follow.
- **A journal can miss a format when it reads,** if the new log starts with as many entries in as many bytes, as many of them released, with the same byte frequencies and the same records since the last save. So with a limit of 0, it can read "fuel 14%" from the new log where it wrote "fuel 41%". If the new log is damaged, it may read entries of either log.
