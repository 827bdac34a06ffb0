// README.md's examples, the contests' sizes, and how the package's values print.
import json
import zonemask { Call, CallSign, Contact, Entry, Scoreboard, cq_zones, itu_zones }

test "the first example in README.md gives the answers that it shows" {
  dl1abc = CallSign.of("DL1ABC") else panic("it's a call sign")
  k1a = CallSign.of("K1A") else panic("it's a call sign")
  var board = Scoreboard.new(cq_zones)

  first = Contact {
    band: :m20,
    zone: 14,
    points: 3,
    call: Call { sign: dl1abc, time: 100 },
    country: 230,
  }

  expect board.quote(first) == 6
  board.add(1, first)

  second = Contact {
    band: :m40,
    zone: 5,
    points: 2,
    call: Call { sign: k1a, time: 200 },
    country: 291,
  }

  expect board.quote(second) == 14
  board.add(2, second)

  again = Contact { ..first, call: Call { sign: dl1abc, time: 300 } }
  expect board.quote(again) == 0
  board.add(3, again)

  saved = json.encode(board.entries())
  restored = Scoreboard.replay(cq_zones, json.decode_strict<List<Entry>>(saved))
  expect restored.score() == 20 and board.score() == 20
}

test "the correction in README.md gives the answers that it shows" {
  sign = CallSign.of("DL1ABC") else panic("it's a call sign")
  first = Contact { band: :m20, zone: 14, points: 3, call: Call { sign, time: 100 }, country: 230 }
  var board = Scoreboard.new(cq_zones)
  board.add(1, first)
  board.add(2, Contact { ..first, call: Call { sign, time: 500 } })

  logged = board.get(2) else panic("it's logged")
  previous = board.correct(2, Contact { ..logged, zone: 15 }) else panic("it's logged")
  expect board.get(2)?.zone == 15
  expect board.score() == 6

  _ = board.correct(2, previous)
  expect board.get(2) == logged
}

expect Scoreboard.new(cq_zones).zone_count == 40
expect Scoreboard.new(itu_zones).zone_count == 90

test "a contact prints just the facts that it has" {
  contact = Contact { band: :m20, zone: 14, points: 3 }
  expect "{Entry { id: 1, contact }}"
    == `Entry { id: 1, contact: Contact { band: m20, zone: 14, points: 3 } }`

  sign = CallSign.of("dl1abc") else panic("it's a call sign")
  expect "{Contact { ..contact, call: Call { sign, time: 100 }, country: 230 }}"
    == `Contact { band: m20, zone: 14, points: 3, call: Call { sign: DL1ABC, time: 100 }, country: 230 }`
}
