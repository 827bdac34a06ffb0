# zonemask

A Stet package for radio contest loggers. It keeps each band's worked zones as a bit mask of up to 90
zones, and says exactly what a proposed contact would add to the score. The score is the points of
all contacts times the multipliers, and a zone is one multiplier on each band where it's worked.
Only zones count, so if your contest has other multipliers, as CQ WW has countries, this isn't its
whole score.

Add it to your project with `stet add PATH/TO/THIS/FOLDER radio/zonemask`, and then:

```stet
import radio/zonemask { Contact, Scoreboard, cq_zones }

fn main() {
  var board = Scoreboard.new(cq_zones)
  board.add(1, Contact { band: :m20, zone: 14, points: 3 })
  board.add(2, Contact { band: :m20, zone: 14, points: 3 })
  Console.print("{board.score()}")  // 6, which is 6 points times 1 zone

  spot = Contact { band: :m40, zone: 14, points: 1 }
  Console.print("{board.quote(spot)}")  // 8, since the score would be 7 times 2

  _ = board.remove(1)
  Console.print("{board.has_worked(:m20, 14)}")  // true, since entry 2 is still there

  rebuilt = Scoreboard.replay(cq_zones, board.entries())
  Console.print("{rebuilt.needed(:m20).size}")  // 39
}
```

demo/main.stet is a longer example, which also saves its log.

| Call | What it does |
|-|-|
| `Scoreboard.new(zone_count)` | Starts an empty log. The count is 1 to 90, such as `cq_zones` (40) or `itu_zones` (90). |
| `add(id, contact)` | Logs a contact under an id that you choose. It fails if the id is in use, or the contest has no such zone. |
| `remove(id)` | Takes out a deleted or busted entry and returns its contact, or none if there's no such entry. |
| `quote(contact)` | Returns what logging the contact would add to the score. It fails if the contest has no such zone. |
| `score()`, `points()`, `multipliers()` | Return the totals. Scores, points and quotes are `i128`s. |
| `has_worked(band, zone)`, `multipliers_on(band)` | Say whether a zone is worked on a band, and how many are. |
| `mask(band)` | Returns a band's mask as a `U128`, in which zone 1 is the lowest bit. |
| `needed(band)` | Lists the zones still needed on a band, lowest first. |
| `get(id)`, `entries()` | Return one contact, or the whole log. Entries can be written and read as JSON. |
| `Scoreboard.replay(zone_count, entries)` | Rebuilds a scoreboard from a saved log. It fails if `add` would refuse any entry. |

A contact's band is one of ADIF's 33, such as `:m160` or `:cm70`. For typed input, use
`Band.from_label("20m")` and `Zone.of(n)`, which return none for what doesn't exist. You supply each
contact's points (a `u32`), and leave out dupes, since even a contact with 0 points counts its zone.
The entries don't hold the contest's `zone_count`, so save that beside them.

A quote and the score take constant time, as do `add` and `remove` on average. A million contacts
are quoted and logged in about 0.1 s.

## What's proved
These hold for every log and every mask. The scoring rules that they refer to are in scoring.stet,
and the rules about several calls are in proved.stet.
- A zone's bit is set exactly when the log has a contact in that zone on that band. The score is the
  log's points times the number of those bits, so a zone counts once per band.
- Logging a contact adds one multiplier if its zone is new on its band, and otherwise none. It
  changes no bit but its own.
- Removing the last contact in a zone clears its bit. Removing any other leaves it set, and no other
  bit or entry changes.
- A quote equals the score after logging the contact less the score before, and is never negative.
- Logging a contact and then removing it puts the masks and the score back. Removing any entry, of
  any age, costs just what that contact would then be quoted, and never raises the score.
- `entries()` lists the log in the order that it was logged or replayed, except that a removal moves
  the last entry into the gap.
- A log that replays in one order replays in every order, to the same masks and score. Replaying a
  scoreboard's own entries rebuilds its masks and score.
- The zones needed on a band are exactly the contest's zones with no contact there, in order.
- `add`, `quote` and `replay` fail only for the reasons above, and name the zone or the id at fault.
  For `replay`, that's the first entry that's wrong. A refused `add`, or the removal of an entry that
  isn't there, changes nothing.
- A list of entries that's written as JSON reads back the same in the same version of this package.
  That earlier versions' logs can be read is only tested.
- `Band.from_label` finds a band by its label, in upper or lower case, and by no other text. That
  each band has the right label is only tested.
- A quote allocates no memory. The compiler checks that for this package's own build, and not for
  your program or for JavaScript.
- None of the calls in the table panics, overflows or loops forever, short of running out of memory.

The proofs assume the claims of Stet's standard library. They take each contact's band, zone and
points as you give them, and can't say whether this score is the one in your contest's rules.

## What's only tested
- Each band's label is the wavelength in its name. The list of bands hasn't been compared with the
  ADIF standard itself.
- A log that was saved earlier, with a contact on every band, is still read and written the same way.
  A saved log that's cut short, lacks a field or has an impossible value isn't read.
- The limit of 90 zones, the values of `cq_zones` and `itu_zones`, the wording of a refusal, and the
  answers in the example above.
- Running time. A million contacts are quoted and logged, with the score read after each, and then
  replayed and removed. Each of those three parts has to take under 10 s.

The tests also compare the package with a plain list of entries, which is scored from scratch.

## What's checked at run time
A zone has to be from 1 to 90, and points have to fit a `u32`. Reading JSON fails on any other. If
your code passes a plain Int as a `Zone`, it panics there when that's out of range, so use `Zone.of`
for typed input.
