# Notes

## Open questions about the spec
- **What is the score?** SPEC.md says only that zones multiply it. Here it's the points of all
  contacts times the zones worked on all bands. The caller says what each contact's points are,
  since every contest has its own table. CQ WW also counts countries as multipliers, and the IARU HF
  Championship counts headquarters stations, so in those the score and the quotes here are too low.
  To match them, a contact would have to name its other multipliers, and its zone be optional.
- **Does a second contact with the same station (a dupe) score?** SPEC.md has no call signs, so the
  library can't tell. The caller leaves a dupe out, and logs it if the first contact is busted.
  Giving it 0 points isn't enough, since it would earn a multiplier if its zone was miscopied. The
  alternative is to keep a call sign in each contact.
- **Does a saved log record deletions?** Here it holds just the contacts that still stand, since a
  deletion couldn't be replayed "in any order". `json.decode` skips a field that it doesn't know, so
  an entry that a caller marks `"deleted":true` still scores.
- **Should a saved log say which contest it's from?** Here it doesn't, and the caller gives `replay`
  the number of zones. So an ITU log with no zone above 40 replays as a CQ log, with the same score
  but the wrong zones needed. Saving the number would change the saved format.

## Rules that must always hold
1. A zone counts once per band, however many contacts I make in it.
2. Removing my last contact in a zone clears its bit, and removing any other leaves the bit set.
3. The score change that I'm quoted is exactly what I get by logging the contact.
4. Replaying my log in any order gives the same masks and the same score.
5. A zone is listed as needed on a band exactly when I have no contact in it there.
6. Working a station never lowers my score, and removing that contact puts the score back.
7. A call that's refused, such as deleting an entry twice, changes nothing.
8. A contact that I type as 40m counts on 40m, and likewise for every band.
9. A log that I saved with an earlier version is still read, with every contact on its band.

## Other rules
- A contact with 0 points still counts its zone as a multiplier.
- Any Int can be an id, and an id can be used again once its entry is removed.
- If a contact's zone isn't the contest's and its id is in use too, the refusal names the zone. A
  replay reports the first entry that's wrong.
- Every band counts. The caller leaves out contacts on bands that its contest doesn't use.
- `entries()` lists the log in the order it was made, except that a removal moves the last entry
  into the gap.
- In JSON, a band is written by its name in code, as `"m20"`, and not by its label. If a band is
  ever renamed in code, it keeps the name that it was saved under.
- A saved entry that lacks a field isn't read, since a guess would give a wrong score.
