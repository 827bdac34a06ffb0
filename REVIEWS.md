# Reviews

## 2027-01-07, at 6df8f76
**No bug found.** Everything was tried from a separate project that imports the package.

- The ticket's 7 cases give its answers. Undoing each of the first five gives the same saved text.
- 200,000 random adds, corrections, removals and shuffled replays agreed with a model in Python on
  every quote, refusal, status, mask, summary, needed zone, score and saved text. They had many
  ties, contests of 1 to 90 zones, zones 63 to 66, and the extreme ids, times, points, countries and
  call signs.
- About 40 odd saved logs: repeated ids and fields, nulls, fractions, escapes, values out of range,
  two logs joined and one inside another. Each was read rightly or refused, apart from gap 1 below.
- Logs of 10,000 and a million contacts, from all one station to all different, with tied, rising
  and falling times, and ids in steps of up to 2^40. Repeating a correction, or moving an entry back
  and forth between its station's earliest and latest or between two stations, took under 1 µs a
  call on average at either size. The slowest single removal took 34 ms, among a million dupes of
  one station. A million entries were saved, read and replayed in 0.7 to 1.3 s.

### Known gaps, for the owner to decide
README.md or NOTES.md names each of these, so none is counted as a bug. The first five give a wrong
or unwanted answer with no warning.

1. **A saved field that's misspelled or misplaced is dropped.** A 3-point contact with
   `"Country":230` scores 3 and not 6. `"sign"` and `"time"` outside `"call"` are dropped too, so
   that contact can't be a dupe, and an entry marked `"deleted":true` still scores. Saving again
   erases those fields. This only affects logs that another program writes or someone edits.
   README.md recommends `json.decode`. `json.decode_strict` refused the misspelling, and read the
   package's own log.
2. **An earlier version loses call signs and countries.** I saved DL1ABC on 20m in zone 14 and its
   dupe in zone 15, each with 3 points and country 230, which score 6. The package at 3ba2fdb scores
   that log 12, and saves it again with no call signs, times or countries. README.md warns of the
   score, but not of the loss.
3. **A saved log doesn't have its number of zones.** An ITU log with one contact in zone 28 replays
   as a CQ log, and then needs 39 zones on that band and not 89.
4. **Every band counts.** In the ticket's log, DL1ABC on 30m is quoted 49, even if the contest
   doesn't use 30m.
5. **There are no modes.** A later contact with DL1ABC on 20m is quoted 0, even if the contest
   allows one per mode.
6. **A plain Int that isn't a zone panics in the caller,** even in a lookup. `has_worked(:m20, n)`
   is false for n = 41 in a 40-zone contest, but ends the program for n = 91. `Zone.of` avoids that.
