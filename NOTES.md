# Notes

## Rules that must always hold
1. A station counts once per band, and so do a zone and a country, however many contacts I make. A
   dupe earns nothing, whatever I copied, and a contact with no call sign is never a dupe.
2. A zone's bit is set on a band exactly when I have a contact that counts in it there, and
   otherwise the zone is listed as needed. So removing my last such contact clears the bit, unless a
   dupe takes over in that zone, and removing any other leaves the bit set.
3. The score change that I'm quoted is exactly what I get by logging the contact, even for a dupe or
   a late entry. It never lowers my score, unless that contact takes over from another.
4. The same entries give the same dupes, masks and score, in whatever order I logged or replayed
   them, and whatever I removed or corrected along the way.
5. Removing the contact that I just logged puts everything back.
6. A correction changes no other entry's contact and moves no entry in the log, and correcting the
   entry back to what it was puts everything back.
7. A call that's refused, such as deleting an entry twice, changes nothing.
8. A contact that I type as 40m counts on 40m, and likewise for every band.
9. A log that I saved with this version or an earlier one is still read, with the same contacts.
10. A saved log that I read as README.md shows is read whole, or refused with the place of the
    fault. No field in it is dropped without a word, apart from `"stet_version":1`, which holds
    nothing of a contact.

## Other rules
- A contact that counts brings its zone and its country even if it has 0 points.
- Any Int can be an id, and an id can be used again once its entry is removed.
- If a contact's zone isn't the contest's and its id is in use too, the refusal names the zone. A
  dupe is refused for its zone like any other contact.
- Every band counts. The caller leaves out contacts on bands that its contest doesn't use.
- In JSON, a band is written by its name in code, as `"m20"`, and not by its label. If a band is
  ever renamed in code, it keeps the name that it was saved under.
- A saved entry that lacks its id, band, zone or points isn't read, since a guess would give a wrong
  score.
- A saved number has no point, so a log with `"points":3.0` is refused. No version writes that.
