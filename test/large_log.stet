// Runs a million contacts through each call, and prints and checks how long they take. A busy
// station's contest log has some ten thousand.
//
// Time is simulated in a test, so this is a program. Stet runs the programs in test/ as scripts,
// with `stet test --scripts`, and the ordinary tests are in tests/.
import json
import zonemask { Band, Call, CallSign, Contact, Entry, Scoreboard, itu_zones }

// Each part takes about a second at most, so only a call that searches the log should come near
// this.
const time_limit = 10s

const band_count = Band.all.size
const country_count = 999
const most_points: u32 = 0xffff_ffff

// In a log with call signs, one contact in this many is a dupe.
const contacts_per_dupe = 10

// A contact's time is its id times the stride, modulo the period. The period is a prime just above
// the largest log's size, so no two times are alike. The stride is about the period over the golden
// ratio, which scatters the times evenly, so that some repeats of a station take over.
const time_period = 1_000_003
const time_stride = 618_033

// A log has no call signs or countries, or else has both, with dupes of so many stations.
type Kind = zones_only | dupes_of(Int)

data Mismatch { what: Text }

fn main() {
  // The smaller logs go first, since slow code would take too long to fail on the larger.
  for log_size in [200_000, 1_000_000] {
    run_contest(log_size, :zones_only)

    // First each dupe is of a different station, and then all are of one.
    run_contest(log_size, :dupes_of(log_size / contacts_per_dupe))
    run_contest(log_size, :dupes_of(1))
  }
}

fn run_contest(log_size: Size, kind: Kind) {
  Console.print("{log_size} contacts, {kind}")
  var board = quote_and_add(log_size, kind)
  check_totals(board, log_size, kind)
  read_as_json(board.entries())
  var rebuilt = replay_backward(board, log_size)
  correct_every_entry(edit board)
  remove_by_id(edit board, log_size, kind)
  if kind is :dupes_of(_) { remove_whichever_counts(edit rebuilt, log_size, kind) }
}

// The contacts go round the bands, and move on to the next zone and country after each round.
fn contact_for(id: Int, kind: Kind) -> Contact {
  round = id / band_count
  zone = round % itu_zones + 1

  // With the most points, the score is too large for an Int.
  :dupes_of(duped_stations) = kind
    else return Contact { band: Band.all[id % band_count], zone, points: most_points }

  station = station_for(id, duped_stations)
  sign = CallSign.of("K1/{station}") else panic("it's a call sign")
  Contact {
    band: Band.all[station % band_count],
    zone,
    points: u32(id % 4),  // Most contests give 0 to 3 points.
    call: Call { sign, time: id * time_stride % time_period },
    country: round % country_count + 1,
  }
}

// A station is numbered by its first contact's id. The last contact of each group repeats the first
// station of one of the first `duped_stations` groups.
fn station_for(id: Int, duped_stations: Int) -> Int {
  (group, place) = (id / contacts_per_dupe, id % contacts_per_dupe)
  if place == contacts_per_dupe - 1 { group % duped_stations * contacts_per_dupe } else { id }
}

fn quote_and_add(log_size: Size, kind: Kind) -> Scoreboard {
  var board = Scoreboard.new(itu_zones), quoted: i128 = 0
  timed(
    "quote, add and score",
    () => for id in 0..log_size {
      contact = contact_for(id, kind)
      quoted += board.quote(contact)
      board.add(id, contact)

      // A logger shows these after every contact, so they mustn't search the log either.
      check("the sum of the quotes so far", board.score() == quoted)
      check("a new entry's status", board.status(id) is not none)
      check("its band's line", board.summary(contact.band).contacts > 0)
    },
  )

  board
}

fn check_totals(board: Scoreboard, log_size: Size, kind: Kind) {
  dupes = Band.all.sum(band => board.summary(band).dupes)
  match kind {
    :zones_only => {
      // Every contact counts, and every zone of every band is a multiplier.
      check("the dupes", dupes == 0)
      check("the score", board.score() == i128(log_size) * most_points * band_count * itu_zones)
      check("the zones needed", Band.all.all(band => board.needed(band).is_empty()))
    }
    :dupes_of(_) => check("the dupes", dupes == log_size / contacts_per_dupe)
  }
}

fn read_as_json(log: List<Entry>) {
  saved = json.encode(log)
  timed("read as JSON", () => check("the log read", json.decode_strict<List<Entry>>(saved) == log))

  damaged = saved.trim_suffix("}]") + `,"deleted":true}]`
  timed("refuse its last entry", () => {
    var path = ""
    _ = json.decode_strict<List<Entry>>(damaged) catch e { path = e.path }
    check("the place of the fault", path == "[{log.size - 1}].deleted")
  })
}

fn replay_backward(board: Scoreboard, log_size: Size) -> Scoreboard {
  var rebuilt = Scoreboard.new(itu_zones)
  timed("save and replay backward", () => {
    rebuilt = Scoreboard.replay(itu_zones, board.entries().reversed())
    check("the replayed score", rebuilt.score() == board.score())
    check("the replayed masks", Band.all.all(band => rebuilt.mask(band) == board.mask(band)))
    check("the replayed lines", Band.all.all(band => rebuilt.summary(band) == board.summary(band)))
    for id in 0..log_size {
      check("the replayed dupes", rebuilt.status(id) == board.status(id))
    }
  })

  rebuilt
}

// Gives each entry the contact from the other end of the log, which leaves the score as it was, and
// then undoes that.
fn correct_every_entry(edit board: Scoreboard) {
  log = board.entries()
  score = board.score()
  mirrored = List.filled_by(log.size, at => Entry { ..log[log.size - 1 - at], id: log[at].id })
  for (what, before, after) in [("correct", log, mirrored), ("correct back", mirrored, log)] {
    timed(
      what,
      () => for at, entry in after {
        check("a replaced contact", board.correct(entry.id, entry.contact) == before[at].contact)
      },
    )

    check("the corrected log", board.entries() == after and board.score() == score)
  }
}

fn remove_by_id(edit board: Scoreboard, log_size: Size, kind: Kind) {
  timed(
    "remove by id",
    () => for id in 0..log_size {
      check("a removed contact", board.remove(id) == contact_for(id, kind))
    },
  )

  check("the emptied log", board.points() == 0 and board.multipliers() == 0)
}

// Here every dupe takes over before it's removed.
fn remove_whichever_counts(edit board: Scoreboard, log_size: Size, kind: Kind) {
  timed(
    "remove whichever counts",
    () => for id in 0..log_size {
      contact = contact_for(id, kind)
      call = contact.call else panic("it has a call sign")
      first = board.counting_entry(contact.band, call.sign) else fail Mismatch { what: "a station" }
      check("a removed contact", board.remove(first.id) == first.contact)
    },
  )

  check("the emptied replay", board.points() == 0 and board.multipliers() == 0)
}

fn timed<E>(what: Str, work: fn() fails E) fails E | Mismatch {
  start = Clock.monotonic()
  work()
  elapsed = Clock.monotonic() - start
  Console.print("{what}: {elapsed}")
  check("the time to {what}", elapsed < time_limit)
}

fn check(what: Str, is_right: Bool) {
  if not is_right { fail Mismatch { what } }
}
