# Reviews
Each describes the code of its day. Gaps 1, 2, 11, 12, 17 and 18 have since been dealt with, and NOTES.md states the others as limits.

## 2027-01-08, after "Change the replay limit of a log in use"
**No bug found.** No run of calls and cuts lost, invented or brought back an entry, or passed the replay limit. The gaps below are for the owner to decide.

### What was tried
All of it was done from a separate program that added the package.
- A million random appends, releases, changes of limit and formats, by three journals, checked after each against a plain list. Cards had 862 to 4,096 bytes, and limits were from 0 to 4,294,967,295, or within one of the current replay. Entries included empty ones, runs of 0xff and the card's own signature. About 88,000 calls met a failed read, or a cut that left a mix of old, new and random bytes, and 290 openings were cut too. All four reading calls were checked, also through journals that had fallen behind.
- 150,000 states of cards that the version before releases wrote itself, built from this history and cut at random. Each gave the same entries and free bytes in both versions, and refused a change of limit.
- A card of 2^32 - 1 bytes, an entry of 50 MB, and the least and greatest numbers for reading and releasing.
- The README's first example, its `collect`, its figures, the demo and the benchmark.

### Gaps for the owner to decide, worst first
Each was seen. The card has 4,096 bytes, and "the five" is a log with a limit of 512 and the entries "one" to "five". "(new)" marks what neither README.md nor NOTES.md said.

1. **A collector that misses a format releases entries that it never got.** Run the README's `collect` on the five, format, append "new 1" to "new 7", and run it again. It gets only "new 6" and "new 7", and releases all seven with no failure. The README says that the collector has to start again, but no call tells it that there was a format (new).
2. **One flipped bit can put the whole log out of reach, even the entries before it.** (new) Append 100 of the demo's entries with a limit of 512. Of the 1,824 flips in the records since the last save, 1,800 make `open` fail as `:damaged`, and without a journal nothing can be read. A flip in the current saved model does the same. A larger limit, which the README advises, leaves more records exposed in this way.
3. **One flipped bit can drop acknowledged entries with no warning.** On the five, flip bit 4 of byte 868. `open` succeeds, and only "one" is left. 14 of the 216 flips in those records go unreported.
4. **Two tasks on one card lose an acknowledged entry with no warning.** A `Card` that runs a second journal's append just before the first journal's first write stood in for the second task. If the first is appending, both are acknowledged and only the first's entry is there. If it's changing the limit from 0 to 4,096, the other's entry is lost too.
5. **A damaged selector (byte 5) changes the log with no warning.** Inverting it undid a save, a release and a change of limit, as NOTES.md says. It can also do two things that NOTES.md doesn't list:
   - Undo a format (new). On the five, release through 2, format with a limit of 100, append "new", and flip the selector's low four bits. The log has "three" to "five" and a limit of 512, and "new" is gone.
   - Finish a change that `open` said hadn't got in (new). On the five, cut a release through 4 after 291 bytes, leaving 0x07. `open` says that none is released. Flip bit 3 of the selector, and four are. An entry whose save was cut appears in the same way.
6. **On a damaged card, `each` and `each_from` can hand over a false entry before they fail.** (new) Append 60 of the demo's entries with a limit of 512, and flip bit 1 of byte 1,361. `collect` stores "day 6 delivfye5nadtoryyrr35" as entry 22, and then fails as `:damaged`. A release through 22 then succeeds. That happened for 6 of 11,120 flips.
7. **Appends are still acknowledged behind damage that hides them.** Append the five with a limit of 0, and flip bit 0 of byte 863. `open` and appending "six" succeed, but reading and releasing fail as `:damaged`.
8. **A first byte that turns to 0xff says "not formatted",** so a device that starts as the README shows formats over its log.
9. **A journal can miss a format when it reads.** With a limit of 0, one that wrote "fuel 41%" read "fuel 14%" from the new log.
10. **Two uses are slow on a large card.** Filling 4 MB takes 48 s with the largest limit, against 0.06 s with 4,096. Releasing its 170,624 entries one at a time takes 30 s. Filling 64 KB takes 4 ms even with the largest limit.

## 2027-01-08, a second review of the same code
**No bug found.** This one looked where the first didn't. The gaps below are for the owner to decide.

### What was tried
All of it was done from separate programs that added the package.
- A `Card` on a real file, reached through a link, whose process was killed 500 times in the course of 27,354 entries, with releases and changes of limit. Nothing acknowledged was lost. Such a card has to sync by `Disk.sync`, since the port doesn't let `File.sync` wait.
- An encoder in Python that uses whole numbers and tries every length of ending. For 10,000 entries under five limits, the card held just its bytes and read back exactly. About 40% of them were built to straddle a byte boundary, and so force long carries.
- This version and the one before changes of limit, taking turns on one card for 300,000 calls with about 40,000 cuts, against a plain list. Also 50,000 states of cards that the very first version wrote. Both versions always gave the same entries.
- Visitors that append to, release or format the card that's being read, or copy it to another card that fills up. A visit finishes the entries that it started with, even if they're released meanwhile. Changing the journal that's being read doesn't compile, and nor does copying one.
- A journal used on the wrong card, a whole card as an entry, and a card cut short at every length. None gave a wrong answer.
- An entry of 20 MB followed by 200,000 empty ones, and 10,000 changes of limit, under three limits. No step took half a second.
- `stet release` of the README's first example, which needs no grants.

### More gaps for the owner to decide, worst first
Each was seen. The card and "the five" are as above. All but the last two need a card that's damaged or breaks the port's rules.

11. **A worn-out byte loses acknowledged entries with no warning.** The README assumes that a write that returns has been kept. On the five, make writes to the selector do nothing, and then open and append 100 times with the demo's entries. All 100 are acknowledged, and 14 are there. With byte 888 stuck instead, none is. The selector is rewritten by every save, release and change of limit, so it's likely to wear out early.
12. **After gap 3, a collector releases new entries that it never got.** Let it store the five without releasing them. Flip bit 4 of byte 868, append "new 1" to "new 6", and run the README's `collect`. The numbers 2 to 5 have been used again, so it gets only "new 5" and "new 6", and releases all six with no failure.
13. **One wrong read loses entries for good, though the card was whole.** On the five, have the card misread bit 4 of byte 868 during one `open`. That `open` writes to the card, and every later one finds only "one". 14 of the 216 possible misreads of one bit in those records lose entries.
14. **On a device that erases by the page, one cut can lose the whole log.** The README rules such a device out, but many EEPROMs are like this. With pages of 8 bytes, let a cut in a release's last write blank that page. The five then open as "not formatted", so a device formats over them. With pages of 32, a cut in appending "six" leaves them `:damaged`.
15. **One damaged byte can bring back a formatted log.** Format the five, and set byte 861 to 0x5b. All five read back, with no warning.
16. **Two flipped bits can make a card pass for an older one.** On the five, release through 2, and change byte 4 from "2" to "1". `open` succeeds and says that none is released, and `append` fails with `:older_card`, for which the README advises a format. Only reading says `:damaged`.
17. **Unfamiliar text can be refused by a log that keeps nothing.** Append and release 1,000 of the demo's entries. "Генератор работает, топливо в норме" then takes 113 bytes for its 65. Thirty of it in one entry, which is 1,950 bytes, is refused as `:full` with 3,234 free, though a new log accepts it. There's nothing left to release, so a device that collects and tries again, as the demo does, can't get past it.
18. **A new card that's all zeros doesn't start.** `open` says `:not_a_log`, so the README's first example never formats it. Only card.stet says that a new card has to be all 0xff.
