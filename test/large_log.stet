// Runs a million contacts through each call, and prints and checks how long they take. A busy
// station's contest log has some ten thousand.
import json
import zonemask { Band, Call, CallSign, Contact, Entry, Scoreboard, itu_zones }

// Each part takes about a second at most, so only a call that searches the log should come near
// this.
const time_limit = 10s

data Mismatch { what: Text }

// These go round every zone of every band. With the most points, the score is too large for an Int.
fn contact_for(id: Int) -> Contact {
  Contact { band: Band.all[id % 33], zone: id / 33 % 90 + 1, points: 0xffff_ffff }
}

fn check(what: Str, is_right: Bool) {
  if not is_right { fail Mismatch { what } }
}

fn timed<E>(what: Str, work: fn() fails E) fails E | Mismatch {
  start = Clock.monotonic()
  work()
  elapsed = Clock.monotonic() - start
  Console.print("{what}: {elapsed}")
  check("the time to {what}", elapsed < time_limit)
}

// Gives each entry the contact from the other end of the log, which leaves the score as it was, and
// then undoes that.
fn correct_every_entry(edit board: Scoreboard) {
  log = board.entries()
  score = board.score()
  mirrored = List.filled_by(log.size, at => Entry { ..log[log.size - 1 - at], id: log[at].id })
  for (what, before, after) in [("correct", log, mirrored), ("correct back", mirrored, log)] {
    timed(
      what,
      () => for at, entry in after {
        check("a replaced contact", board.correct(entry.id, entry.contact) == before[at].contact)
      },
    )

    check("the corrected log", board.entries() == after and board.score() == score)
  }
}

fn read_as_json(log: List<Entry>) {
  saved = json.encode(log)
  timed("read as JSON", () => check("the log read", json.decode_strict<List<Entry>>(saved) == log))

  damaged = saved.trim_suffix("}]") + `,"deleted":true}]`
  timed("refuse its last entry", () => {
    var path = ""
    _ = json.decode_strict<List<Entry>>(damaged) catch e { path = e.path }
    check("the place of the fault", path == "[{log.size - 1}].deleted")
  })
}

fn main() {
  // The smaller log goes first, since slow code would take too long to fail on the larger.
  run_contest(200_000)
  run_contest(1_000_000)
  for log_size in [200_000, 1_000_000] {
    // First each dupe is of a different station, and then all are of one.
    for duped_stations in [log_size / 10, 1] { run_with_dupes(log_size, duped_stations) }
  }
}

fn run_contest(log_size: Size) {
  Console.print("{log_size} contacts")
  full_score = i128(log_size) * 0xffff_ffff * 2970
  var board = Scoreboard.new(itu_zones), quoted: i128 = 0
  timed(
    "quote, add and score",
    () => for id in 0..log_size {
      quoted += board.quote(contact_for(id))
      board.add(id, contact_for(id))

      // A logger shows the score after every contact, so that mustn't search the log either.
      check("the sum of the quotes so far", board.score() == quoted)
    },
  )

  check("the score", board.score() == full_score)
  check("the zones needed", Band.all.all(band => board.needed(band).is_empty()))

  timed("save and replay backward", () => {
    rebuilt = Scoreboard.replay(itu_zones, board.entries().reversed())
    check("the replayed score", rebuilt.score() == full_score)
    check("the replayed masks", Band.all.all(band => rebuilt.mask(band) == board.mask(band)))
  })

  correct_every_entry(edit board)

  timed(
    "remove",
    () => for id in 0..log_size {
      check("a removed contact", board.remove(id) == contact_for(id))
    },
  )

  check("the emptied log", board.points() == 0 and board.multipliers() == 0)
}

// Every tenth contact repeats a station. The times are scattered, so some of those take over.
fn contact_with_call(id: Int, duped_stations: Int) -> Contact {
  station = if id % 10 == 9 { id / 10 % duped_stations * 10 } else { id }
  sign = CallSign.of("K1/{station}") else panic("it's a call sign")
  Contact {
    band: Band.all[station % 33],
    zone: id / 33 % 90 + 1,
    points: u32(id % 4),
    call: Call { sign, time: id * 618_033 % 1_000_003 },
    country: id / 33 % 999 + 1,
  }
}

fn run_with_dupes(log_size: Size, duped_stations: Int) {
  Console.print(
    "{log_size} contacts, with dupes of {duped_stations.with_noun("station", "stations")}"
  )
  var board = Scoreboard.new(itu_zones), quoted: i128 = 0
  timed(
    "quote, add and score",
    () => for id in 0..log_size {
      contact = contact_with_call(id, duped_stations)
      quoted += board.quote(contact)
      board.add(id, contact)
      check("the sum of the quotes so far", board.score() == quoted)
      check("a new entry's status", board.status(id) is not none)
      check("its band's line", board.summary(contact.band).contacts > 0)
    },
  )

  check("the dupes", Band.all.sum(band => board.summary(band).dupes) == log_size / 10)
  read_as_json(board.entries())

  var rebuilt = Scoreboard.new(itu_zones)
  timed("save and replay backward", () => {
    rebuilt = Scoreboard.replay(itu_zones, board.entries().reversed())
    check("the replayed score", rebuilt.score() == board.score())
    check("the replayed lines", Band.all.all(band => rebuilt.summary(band) == board.summary(band)))
    for id in 0..log_size {
      check("the replayed dupes", rebuilt.status(id) == board.status(id))
    }
  })

  correct_every_entry(edit board)

  timed(
    "remove by id",
    () => for id in 0..log_size {
      check("a removed contact", board.remove(id) == contact_with_call(id, duped_stations))
    },
  )

  // Here every dupe takes over before it's removed.
  timed(
    "remove whichever counts",
    () => for id in 0..log_size {
      contact = contact_with_call(id, duped_stations)
      call = contact.call else panic("it has a call sign")
      first = rebuilt.counting_entry(contact.band, call.sign)
        else fail Mismatch { what: "a station" }
      check("a removed contact", rebuilt.remove(first.id) == first.contact)
    },
  )

  check("the emptied log", board.points() == 0 and board.multipliers() == 0)
  check("the emptied replay", rebuilt.points() == 0 and rebuilt.multipliers() == 0)
}
