# zonemask

This package keeps the score of an amateur radio contest, for a logging program that's written in
Stet. In such a contest, an operator contacts as many other stations as possible. The package keeps
the log of those contacts, and says exactly what one more would add to the score, so that the
operator can tell whether a station is worth calling. That answer is called a *quote*.

- A *band* is a range of frequencies that's named for its wavelength, such as 20m.
- A *zone* is a numbered region of the world. The two usual maps are CQ's, with 40 zones, and the
  ITU's, with 90.
- A *call sign*, such as DL1ABC, names a station. To *work* a station is to make a contact with it.
- An *entry* is a contact in the log, under an id that you choose.
- A *dupe* is a repeated contact with a station on the same band. It stays in the log, but earns
  nothing. Every other contact *counts*.
- A *multiplier* is a zone or a country that's worked on a band, by a contact that counts. Each is
  one multiplier on each band, however many contacts you make in it.

The score is the points of the contacts that count, times the number of multipliers.

## Keeping a log
Add the package to your project with `stet add PATH/TO/THIS/FOLDER radio/zonemask`. This program
quotes and logs three contacts, saves the log as text, and reads it again:

```stet
import json
import radio/zonemask { Call, CallSign, Contact, Entry, Scoreboard, cq_zones }

fn main() {
  dl1abc = CallSign.of("DL1ABC") else return
  k1a = CallSign.of("K1A") else return
  var board = Scoreboard.new(cq_zones)

  first = Contact {
    band: :m20,
    zone: 14,
    points: 3,
    call: Call { sign: dl1abc, time: 100 },
    country: 230,
  }

  Console.print("{board.quote(first)}")  // 6, which is 3 points times a zone and a country
  board.add(1, first)

  second = Contact {
    band: :m40,
    zone: 5,
    points: 2,
    call: Call { sign: k1a, time: 200 },
    country: 291,
  }

  Console.print("{board.quote(second)}")  // 14, since the score would go from 6 to 5 times 4
  board.add(2, second)

  again = Contact { ..first, call: Call { sign: dl1abc, time: 300 } }
  Console.print("{board.quote(again)}")  // 0, since it would be a dupe
  board.add(3, again)

  saved = json.encode(board.entries())
  restored = Scoreboard.replay(cq_zones, json.decode_strict<List<Entry>>(saved))
  Console.print("{restored.score()}")  // 20, as it was before the log was saved
}
```

The package touches no files, so it's up to your program to store the saved text. demo/main.stet is
another example, which also removes an entry and counts the zones that are still needed.

The package knows nothing of modes, such as Morse code and voice, or of headquarters stations. So if
your contest lets you work a station once per mode, or has other multipliers, as the IARU HF
Championship does, this isn't its score.

## The calls
| Call | What it does |
|-|-|
| `Scoreboard.new(zone_count)` | Starts an empty log. The count is 1 to 90, such as `cq_zones` (40) or `itu_zones` (90). |
| `add(id, contact)` | Logs a contact under an id that you choose. It fails if the id is in use, or the contest has no such zone. |
| `correct(id, contact)` | Replaces an entry's whole contact where it stands, so whatever you leave out is erased. It returns the contact as it was, or none if there's no such entry. It fails if the contest has no such zone, whether or not the entry is there. |
| `remove(id)` | Takes out an entry and returns its contact, or none if there's no such entry. Use it for an entry that's deleted, or *busted*, which means copied so wrongly that it's struck out. |
| `quote(contact)` | Returns what logging the contact would add to the score. That's 0 for a dupe, and may be negative if it takes over from another (see "Dupes"). It fails if the contest has no such zone. |
| `score()`, `points()`, `multipliers()` | Return the totals. Scores, points and quotes are `i128`s. |
| `has_worked(band, zone)`, `has_worked_country(band, country)` | Say whether a zone or a country is worked on a band. |
| `multipliers_on(band)` | Returns the number of zones and countries that are worked on a band. |
| `summary(band)` | Returns a band's totals, which are the `contacts` that count, `dupes`, `points`, `zones` and `countries`. |
| `status(id)` | Returns `:counts` or `:dupe`, or none if there's no such entry. |
| `counting_entry(band, call_sign)` | Returns the entry that counts for a station on a band, or none if it isn't worked there. |
| `mask(band)` | Returns a band's *mask*, which is a `U128` with a bit set for each zone that's worked there. Zone 1 is the lowest bit, and it holds no countries. |
| `needed(band)` | Lists the contest's zones that aren't worked on a band yet, lowest first. |
| `get(id)`, `entries()` | Return one contact, or the whole log with its dupes. Entries can be written and read as JSON. |
| `Scoreboard.replay(zone_count, entries)` | Rebuilds a scoreboard from a saved log. It fails if `add` would refuse any entry. |

A contact has a band, a zone and points, and may also have a `call` and a `country`. Its band is one
of the 33 in ADIF, the format that logging programs share, such as `:m160` for 160m or `:cm70` for
70cm. You supply its points (a `u32`), and look up its country, which is a number from 1 to 999. Its
`call` is a call sign with a time. A call sign is 3 to 20 ASCII letters, digits or slashes. It's
read in either case, and `"{sign}"` prints it in capitals. A time is any Int, such as seconds
since 1970. For typed input, use `Band.from_label("20m")`, `Zone.of(n)`, `CallSign.of(text)` and
`Country.of(n)`, which return none for what doesn't exist.

A quote and the score take constant time on average. So do `add` and `remove`, except that they take
logarithmic time in the number of dupes of that one station. A million contacts are quoted and
logged in about 0.1 s, or 0.4 s if they have call signs and countries. A correction takes about as
long as a `remove` and an `add`.

## Dupes
Of the contacts with one call sign on one band, the earliest counts and the rest are dupes. At equal
times, the one with most points counts, then the lowest zone, then the lowest country (none is
lowest), then the lowest id. DL1ABC/P isn't DL1ABC, and a contact with no call sign always counts.

A dupe is logged, listed and saved like any entry, but brings no points, zone or country. When the
one that counts is removed, the next *takes over*, which means that it counts in that one's place,
with its own points, zone and country. A contact that you enter late, with an earlier time, takes
over likewise. So a removal may raise the score, and a contact that takes over may lower it. After a
correction the same rule decides afresh, both for the station that the entry had and for the one
that it has now.

## Correcting an entry
To fix something that you miscopied, give the entry's id and the whole contact as it should have
been. **Whatever you leave out is erased,** so a correction with just a band, a zone and points
takes off the call sign, the time and the country. To change one thing and keep the rest, start from
the logged contact, with `..logged`. The entry keeps its place in the log, and you get back the
contact as it was:

```stet
import radio/zonemask { Call, CallSign, Contact, Scoreboard, cq_zones }

fn main() {
  sign = CallSign.of("DL1ABC") else return
  first = Contact { band: :m20, zone: 14, points: 3, call: Call { sign, time: 100 }, country: 230 }
  var board = Scoreboard.new(cq_zones)
  board.add(1, first)
  board.add(2, Contact { ..first, call: Call { sign, time: 500 } })

  // This changes entry 2's zone, and keeps its band, points, call sign, time and country.
  logged = board.get(2) else return
  previous = board.correct(2, Contact { ..logged, zone: 15 }) else return
  Console.print("{board.get(2)?.zone == 15}")  // true
  Console.print("{board.score()}")  // 6, since entry 2 is still a dupe

  _ = board.correct(2, previous)  // This undoes it.
  Console.print("{board.get(2) == logged}")  // true
}
```

## Saved logs
Save a log with `json.encode(board.entries())`. Read it with `json.decode_strict<List<Entry>>`, and
give that to `Scoreboard.replay`. A contact's `call` and `country` are left out if it has none:

```json
[
  {"id":6,"contact":{"band":"m20","zone":14,"points":3}},
  {"id":7,"contact":{"band":"m20","zone":14,"points":3,"call":{"sign":"DL1ABC","time":100},"country":230}}
]
```

Fields may come in any order and with any spacing, and `call` and `country` may be null. The whole
log is refused if an entry, its contact or its call has any other field, or has one twice. The only
exception is `"stet_version":1`, which Stet accepts on any record, and which says nothing about the
contact. A log is also refused for an impossible call sign or country, or for just one of `sign` and
`time`. The refusal is a `json.Error` that says where the fault is. It counts entries from 0, so
this one is in the second entry, and its `path` is `[1].contact.Country`:

```text
"[1].contact": line 3: Country isn't allowed here. Did you mean country?
```

**Don't read a log with `json.decode` or `json.try_decode`.** They skip a misspelled, misplaced or
unknown field without a word, so the score may be wrong, and the next save erases that field. The
package can't make them refuse it and still prove that a log reads back. A program that uses either
still builds and runs, but keeps dropping such fields until you change it to `json.decode_strict`.

A saved log records no deletions or corrections. Nor does it have the contest's `zone_count`, so
save that beside it.

**An earlier version can destroy a newer log.** A version of this package from before call signs
reads one without a word, but skips every `call` and `country`. It scores the log on zones alone,
and counts the dupes. If it then saves the log, every call sign, time and country is lost for good.
So don't open a log with such a version, or give it only a copy.

## What's proved
Stet's prover has shown that these hold for every log and every mask, and not just for the ones that
a test tries.

**Scoring**
- An entry is a dupe exactly when the rule under "Dupes" says so. Each station that's logged on a
  band has exactly one entry there that counts, and `counting_entry` finds it.
- A zone or a country is worked on a band exactly when a contact that counts has it there. A band's
  mask has just its worked zones, and `needed` lists the contest's other zones, lowest first.
- The score is the points of the contacts that count, times the worked zones and countries, each
  counted once per band. Each number in a band's summary is exact too.
- A quote equals the score after logging the contact less the score before. It's never negative,
  unless the contact takes over.

**Changing the log**
- A dupe is quoted 0. Logging it changes no mask, country or score, and nothing in a summary but
  its band's number of dupes.
- Logging a station that's new on its band, or a contact with no call sign, adds one multiplier if
  its zone is new there and one if its country is, and no others. No other zone's bit changes.
- Removing the last contact that counts in a zone clears that zone's bit. Whenever a dupe takes over
  from a removed contact, the bit for the dupe's zone is then set, even if it's the same zone. A
  removal changes no other bit, and no other entry's contact.
- Logging a contact and then removing it puts the entries, the masks and the score back.
- After you remove any entry, a quote for its contact is exactly what the score lost. A removal
  never raises the score, unless a dupe takes over.
- A correction gives the entry its new contact and returns the old one. It changes no other entry's
  contact, though it may change which entries are dupes, and it moves no entry in the log.
  Correcting it back puts the entries, the dupes, the masks, the summaries and the score back.

**Order and saving**
- Two scoreboards with the same entries have the same dupes, masks, summaries and score, in whatever
  order they were logged and whatever was corrected or removed along the way.
- `entries()` lists the log in the order that it was logged or replayed, except that a removal moves
  the last entry into the gap.
- A log that replays in one order replays in every order, to the same masks and score. Replaying a
  scoreboard's own entries rebuilds its masks and score.
- A list of entries that's written as JSON reads back the same in the same version of this package,
  by `json.decode_strict`, `json.decode` or `json.try_decode`. That earlier versions' logs can be
  read is only tested.

**Input and failures**
- `add`, `correct`, `quote` and `replay` fail exactly when the table of calls says so, and name the
  zone or the id at fault. For `replay`, that's in the first entry that's wrong. A refused `add` or
  `correct` changes nothing, and nor does correcting or removing an entry that isn't there.
- `Band.from_label` finds a band by its label, in upper or lower case, and by no other text. That
  each band has the right label is only tested.
- `CallSign.of` accepts exactly the texts of 3 to 20 ASCII letters, digits or slashes, and keeps
  them in capitals.
- A quote allocates no memory. The compiler checks that for this package's own build, and not for
  your program or for JavaScript.
- None of the calls in the table panics, overflows or loops forever, short of running out of memory.
  But your own code panics if it passes a number that can't be a zone or a country, such as zone 91,
  even to `has_worked`. See "What's checked at run time".

The proofs assume the claims of Stet's standard library. They take each contact as you give it, and
can't say whether this score is the one in your contest's rules.

A program that trusts a published version assumes its claims, and needn't prove them again.
slow/publish.sh checks that. It takes a few minutes, so run it by hand after you change a claim.

## What's only tested
- Each band's label is the wavelength in its name. The list of bands hasn't been compared with the
  ADIF standard itself.
- A log that was saved earlier, with a contact on every band, is still read and written the same
  way. An entry with a call sign and a country is written as shown above. A saved log that's cut
  short, lacks a field that it needs or has an impossible value isn't read.
- `json.decode_strict` refuses a log with a field that isn't part of the saved form, and says which
  entry has it.
- Tests fix the limits of 90 zones and 999 countries, the values of `cq_zones` and `itu_zones`, the
  wording of a refusal, how a contact prints, and the answers in the examples above.
- The calls are fast enough for a million contacts. Those are quoted and logged, with the score read
  after each, and then replayed, corrected, corrected back and removed. That's done with no call
  signs, with a tenth of them dupes of different stations, and with a tenth of them dupes of one
  station. Each log is also read from JSON, and refused for an extra field in its last entry. Each
  part has to take under 10 s.

The tests also compare the package with a plain list of entries, which is scored from scratch.

## What's checked at run time
A zone has to be from 1 to 90, a country from 1 to 999, and points have to fit a `u32`. Reading JSON
fails on any other. If your code passes a plain Int as a `Zone` or a `Country`, it panics there when
that's out of range, so use `Zone.of` and `Country.of` for typed input.

## Where things are
| Path | What's there |
|-|-|
| zonemask.stet | It has the public calls and their claims, and is the only module that others can import. |
| contact.stet, band.stet, call_sign.stet | They define a contact and its parts, and how those are printed and saved. |
| dupes.stet, scoring.stet | They state the dupe rule and the scoring rules, which the claims refer to. |
| index.stet | It keeps the stations (stations.stet, ranking.stet) and the running totals (totals.stet, mask.stet) in step with the log. |
| proved.stet | It has the rules about several calls. |
| lemmas/, proofs/ | They hold the lemmas that the proofs use, and the searches that Stet has saved. |
| tests/ | It tests the package as an importer uses it, in a file for each behavior. A private module's own tests are beside it. |
| test/ | It has the timing of large logs. That needs a real clock, so it's a script, and Stet looks for scripts there. |
| slow/ | It has the check of publishing, which takes too long to run on every change. |

To check a change, run `stet prove --thorough` and then `stet test --thorough --scripts`.
