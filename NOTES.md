# Notes

## Open questions about the spec
- Should `"stet_version":1` in an entry, a contact or a call be refused? Stet's readers take it as
  the record's own version, which is 1, and refuse any other value. So it's read, and isn't saved
  again. No part of a contact is lost, and refusing it would need a reader of our own.

## Rules that must always hold
1. A station counts once per band, and so do a zone and a country, however many contacts I make.
2. A dupe earns nothing, whatever I copied. A contact with no call sign is never a dupe.
3. Removing my last contact that counts in a zone clears its bit, unless a dupe takes over in that
   zone. Removing any other leaves the bit as it was.
4. The score change that I'm quoted is exactly what I get by logging the contact, even for a dupe or
   a late entry.
5. The same entries give the same dupes, masks and score, in whatever order I logged or replayed
   them, and whatever I removed or corrected along the way.
6. A zone is listed as needed on a band exactly when I have no contact that counts in it there.
7. Working a station never lowers my score, unless that contact takes over from another. Removing
   the contact that I just logged puts everything back.
8. A call that's refused, such as deleting an entry twice, changes nothing.
9. A contact that I type as 40m counts on 40m, and likewise for every band.
10. A log that I saved with this version or an earlier one is still read, with the same contacts.
11. A correction changes no other entry's contact, and moves no entry in the log.
12. Correcting an entry back to what it was puts everything back.
13. A saved log that I read as README.md shows is read whole, or refused with the place of the
    fault. No field in it is dropped without a word, apart from the mark in the question above.

## Other rules
- A contact that counts brings its zone and its country even if it has 0 points.
- Any Int can be an id, and an id can be used again once its entry is removed.
- If a contact's zone isn't the contest's and its id is in use too, the refusal names the zone. A
  dupe is refused for its zone like any other contact. A replay reports the first entry that's
  wrong.
- If a correction's zone isn't the contest's and there's no such entry either, the refusal names the
  zone.
- Every band counts. The caller leaves out contacts on bands that its contest doesn't use.
- `entries()` lists the log in the order it was made, except that a removal moves the last entry
  into the gap.
- In JSON, a band is written by its name in code, as `"m20"`, and not by its label. If a band is
  ever renamed in code, it keeps the name that it was saved under.
- A saved entry that lacks its id, band, zone or points isn't read, since a guess would give a wrong
  score. A saved call sign is read in either case.
- A saved number has no point, so a log with `"points":3.0` is refused. No version writes that.
