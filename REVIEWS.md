# Reviews

Each review describes the commit that it names. The ticket "Don't lose part of a contact without a
word" has since dealt with gaps 1, 2, 7 and 11, apart from the LICENSE.

## 2027-01-07, at 6df8f76
**No bug found.** Everything was tried from a separate project that imports the package.

- The ticket's 7 cases give its answers. Undoing each of the first five gives the same saved text.
- 200,000 random adds, corrections, removals and shuffled replays agreed with a model in Python on
  every quote, refusal, status, mask, summary, needed zone, score and saved text. They had many
  ties, contests of 1 to 90 zones, zones 63 to 66, and the extreme ids, times, points, countries and
  call signs.
- About 40 odd saved logs: repeated ids and fields, nulls, fractions, escapes, values out of range,
  two logs joined and one inside another. Each was read rightly or refused, apart from gap 1 below.
- Logs of 10,000 and a million contacts, from all one station to all different, with tied, rising
  and falling times, and ids in steps of up to 2^40. Repeating a correction, or moving an entry back
  and forth between its station's earliest and latest or between two stations, took under 1 µs a
  call on average at either size. The slowest single removal took 34 ms, among a million dupes of
  one station. A million entries were saved, read and replayed in 0.7 to 1.3 s.

### Known gaps, for the owner to decide
README.md or NOTES.md names each of these, so none is counted as a bug. The first five give a wrong
or unwanted answer with no warning.

1. **A saved field that's misspelled or misplaced is dropped.** A 3-point contact with
   `"Country":230` scores 3 and not 6. `"sign"` and `"time"` outside `"call"` are dropped too, so
   that contact can't be a dupe, and an entry marked `"deleted":true` still scores. Saving again
   erases those fields. This only affects logs that another program writes or someone edits.
   README.md recommends `json.decode`. `json.decode_strict` refused the misspelling, and read the
   package's own log.
2. **An earlier version loses call signs and countries.** I saved DL1ABC on 20m in zone 14 and its
   dupe in zone 15, each with 3 points and country 230, which score 6. The package at 3ba2fdb scores
   that log 12, and saves it again with no call signs, times or countries. README.md warns of the
   score, but not of the loss.
3. **A saved log doesn't have its number of zones.** An ITU log with one contact in zone 28 replays
   as a CQ log, and then needs 39 zones on that band and not 89.
4. **Every band counts.** In the ticket's log, DL1ABC on 30m is quoted 49, even if the contest
   doesn't use 30m.
5. **There are no modes.** A later contact with DL1ABC on 20m is quoted 0, even if the contest
   allows one per mode.
6. **A plain Int that isn't a zone panics in the caller,** even in a lookup. `has_worked(:m20, n)`
   is false for n = 41 in a 40-zone contest, but ends the program for n = 91. `Zone.of` avoids that.

## 2027-01-07, at a8410b4
**No bug found.** This review looked where the one above didn't: at copies of a scoreboard, other
kinds of build, long runs, and installing the package. It too used a separate project.

- Four scoreboards, which were copied over one another and replayed, took 20,000 random steps. After
  each step, all four agreed with a model in Python, so no copy disturbed another. The ids and times
  went past 2^53, the points past 2^31, and the zones lay around bits 32, 53 and 64.
- That run printed the same bytes as a plain, development, release, JavaScript and Wasm build.
- Four tasks logged and corrected the same 20,000 ids on one shared scoreboard. Their gains added up
  to its score.
- Two million corrections of a 10,000-entry log, or two million contacts of which only the latest
  10,000 were kept, took under 1 s and 13 MB natively. Ids and times that differ only in their high
  bits, and 20-character call signs that differ only at one end, weren't slow. Nor was a log that
  had shrunk from 200,000 entries to 2. JavaScript was mostly 10 to 25 times slower.
- 44 more saved logs were each read rightly or refused. They included an empty file, trailing zero
  bytes, a byte order mark, UTF-16, letters that only look like ASCII, numbers that would wrap into
  range, and an unknown field nested a million deep.
- After `stet add`, README.md's three examples print what they show, `stet prove deps` passes, and a
  caller that says `must not panic` is proved. The compiler refuses to let a caller set
  `zone_count`, or edit the log through `get`, `entries` or `mask`.

### More gaps, for the owner to decide
The six above still stand. The documents allow each of these too, so none is counted as a bug. The
first three give no warning.

7. **A correction that leaves out the call sign or country erases it.** I logged DL1ABC twice on
   20m in zone 14, each with 3 points and country 230, which score 6. I corrected the dupe to
   `Contact { band: :m20, zone: 15, points: 3 }`, as README.md's example does. It lost its call
   sign, time and country, began to count, and the score became 18. The ticket asks for the whole
   contact, but README.md shows no correction that keeps the other fields, as
   `Contact { ..logged, zone: 15 }` would.
8. **An undo can overwrite a different contact, once its id is used again.** I corrected entry 1,
   removed it, and logged F5XYZ as entry 1. Undoing the correction then replaced F5XYZ with DL1ABC.
   The call does return the contact that it replaced, but README.md's undo discards that.
9. **A stray slash makes a new station.** With DL1ABC logged as above, a later `DL1ABC/` is quoted
   6 and not 0, just as `DL1ABC/P` is.
10. **Only Stet programs can call the package.** It has no `export fn`, so `stet build --lib python`
    refuses it. SPEC.md just says "other programs", and README.md's mention of JavaScript holds only
    for a Stet program that's built for it.
11. **Importers of a published version can't assume its claims.** `stet publish` passes, but gives
    three `not-assumed` warnings, about `saved_log_reads_back` and `same_log_same_dupes` in
    proved.stet. So a program has to prove again whichever claims it relies on. That took 32 s for
    the `must not panic` caller above, which had added the folder. The package has no LICENSE either.
