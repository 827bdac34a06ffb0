// Runs a million contacts through each call, and prints and checks how long they take. A busy
// station's contest log has some ten thousand.
import zonemask { Band, Contact, Scoreboard, itu_zones }

// Each part takes about 0.1 s at most, so only a call that searches the log should come near this.
const time_limit = 10s

data Mismatch { what: Text }

// These go round every zone of every band. With the most points, the score is too large for an Int.
fn contact_for(id: Int) -> Contact {
  Contact { band: Band.all[id % 33], zone: id / 33 % 90 + 1, points: 0xffff_ffff }
}

fn check(what: Str, is_right: Bool) {
  if not is_right { fail Mismatch { what } }
}

fn timed<E>(what: Str, work: fn() fails E) fails E | Mismatch {
  start = Clock.monotonic()
  work()
  elapsed = Clock.monotonic() - start
  Console.print("{what}: {elapsed}")
  check("the time to {what}", elapsed < time_limit)
}

fn main() {
  // The smaller log goes first, since slow code would take too long to fail on the larger.
  run_contest(200_000)
  run_contest(1_000_000)
}

fn run_contest(log_size: Size) {
  Console.print("{log_size} contacts")
  full_score = i128(log_size) * 0xffff_ffff * 2970
  var board = Scoreboard.new(itu_zones), quoted: i128 = 0
  timed(
    "quote, add and score",
    () => for id in 0..log_size {
      quoted += board.quote(contact_for(id))
      board.add(id, contact_for(id))

      // A logger shows the score after every contact, so that mustn't search the log either.
      check("the sum of the quotes so far", board.score() == quoted)
    },
  )

  check("the score", board.score() == full_score)
  check("the zones needed", Band.all.all(band => board.needed(band).is_empty()))

  timed("save and replay backward", () => {
    rebuilt = Scoreboard.replay(itu_zones, board.entries().reversed())
    check("the replayed score", rebuilt.score() == full_score)
    check("the replayed masks", Band.all.all(band => rebuilt.mask(band) == board.mask(band)))
  })

  timed(
    "remove",
    () => for id in 0..log_size {
      check("a removed contact", board.remove(id) == contact_for(id))
    },
  )

  check("the emptied log", board.points() == 0 and board.multipliers() == 0)
}
