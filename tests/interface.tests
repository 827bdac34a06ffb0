// README.md's examples, the contests' sizes, and how the package's values print.
import zonemask { Call, CallSign, Contact, Entry, Scoreboard, cq_zones, itu_zones }

test "the example in README.md gives the answers that it shows" {
  var board = Scoreboard.new(cq_zones)
  board.add(1, Contact { band: :m20, zone: 14, points: 3 })
  board.add(2, Contact { band: :m20, zone: 14, points: 3 })
  expect board.score() == 6
  expect board.quote(Contact { band: :m40, zone: 14, points: 1 }) == 8

  _ = board.remove(1)
  expect board.has_worked(:m20, 14)
  expect Scoreboard.replay(cq_zones, board.entries()).needed(:m20).size == 39
}

test "the example with call signs in README.md gives the answers that it shows" {
  sign = CallSign.of("dl1abc") else panic("it's a call sign")
  first = Contact { band: :m20, zone: 14, points: 3, call: Call { sign, time: 100 }, country: 230 }
  var board = Scoreboard.new(cq_zones)
  board.add(1, first)
  expect board.score() == 6

  again = Contact { ..first, zone: 15, call: Call { sign, time: 500 } }
  expect board.quote(again) == 0
  board.add(2, again)
  expect board.summary(:m20).dupes == 1

  _ = board.remove(1)
  expect board.status(2) == :counts
}

test "the correction in README.md gives the answers that it shows" {
  sign = CallSign.of("DL1ABC") else panic("it's a call sign")
  first = Contact { band: :m20, zone: 14, points: 3, call: Call { sign, time: 100 }, country: 230 }
  var board = Scoreboard.new(cq_zones)
  board.add(1, first)
  board.add(2, Contact { ..first, call: Call { sign, time: 500 } })

  logged = board.get(2) else panic("it's logged")
  previous = board.correct(2, Contact { ..logged, zone: 15 }) else panic("it's logged")
  expect board.get(2)?.zone == 15
  expect board.score() == 6

  _ = board.correct(2, previous)
  expect board.get(2) == logged
}

expect Scoreboard.new(cq_zones).zone_count == 40
expect Scoreboard.new(itu_zones).zone_count == 90

test "a contact prints just the facts that it has" {
  contact = Contact { band: :m20, zone: 14, points: 3 }
  expect "{Entry { id: 1, contact }}"
    == `Entry { id: 1, contact: Contact { band: m20, zone: 14, points: 3 } }`

  sign = CallSign.of("dl1abc") else panic("it's a call sign")
  expect "{Contact { ..contact, call: Call { sign, time: 100 }, country: 230 }}"
    == `Contact { band: m20, zone: 14, points: 3, call: Call { sign: DL1ABC, time: 100 }, country: 230 }`
}
