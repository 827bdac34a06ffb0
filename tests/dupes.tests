// Which of a station's entries counts, and what happens when another takes over.
import json
import zonemask { Band, Contact, Entry, Scoreboard, Summary, cq_zones, itu_zones }
import ./helpers { dupes_in, ids_of, on, sign_of }

fn counting_id(board: Scoreboard, band: Band, sign: Str) -> Int? {
  board.counting_entry(band, sign_of(sign))?.id
}

const first_four: List<Contact> = [
  on(:m20, 14, 3, "DL1ABC", 100, 230),
  on(:m20, 14, 3, "F5XYZ", 200, 227),
  on(:m40, 14, 3, "DL1ABC", 300, 230),
  on(:m20, 33, 3, "W1AW/MM", 400, none),
]

const miscopied_dupe = on(:m20, 15, 3, "dl1abc", 500, 230)
const late_entry = on(:m20, 14, 1, "F5XYZ", 150, 230)

fn log_without_dupes() -> Scoreboard {
  var board = Scoreboard.new(cq_zones)
  for at, contact in first_four { board.add(at + 1, contact) }
  board
}

fn log_with_a_dupe() -> Scoreboard {
  var board = log_without_dupes()
  board.add(5, miscopied_dupe)
  board
}

test "a station counts on each band" {
  var board = Scoreboard.new(cq_zones)
  for at, quote in [6, 12, 27, 27] {
    expect board.quote(first_four[at]) == quote
    board.add(at + 1, first_four[at])
  }

  expect board.score() == 72 and board.points() == 12 and board.multipliers() == 6
  expect board.summary(:m20) == Summary { contacts: 3, dupes: 0, points: 9, zones: 2, countries: 2 }
  expect board.summary(:m15) == Summary { contacts: 0, dupes: 0, points: 0, zones: 0, countries: 0 }
}

test "a dupe is logged, and earns nothing" {
  expect log_without_dupes().quote(miscopied_dupe) == 0
  board = log_with_a_dupe()
  expect board.status(5) == :dupe and board.status(1) == :counts and board.status(6) is none
  expect board.get(5)?.call.map(call => "{call.sign}") == "DL1ABC"
  expect board.counting_entry(:m20, sign_of("DL1ABC")) == Entry { id: 1, contact: first_four[0] }
  expect board.score() == 72 and board.needed(:m20).has(15)
  expect board.summary(:m20) == Summary { contacts: 3, dupes: 1, points: 9, zones: 2, countries: 2 }
  expect board.summary(:m40) == Summary { contacts: 1, dupes: 0, points: 3, zones: 1, countries: 1 }
  expect board.quote(on(:m20, 14, 3, "DL1ABC/P", 600, 230)) == 18
}

test "a dupe takes over when the one that counts is removed" {
  var board = log_with_a_dupe()
  _ = board.remove(1)
  expect board.status(5) == :counts and board.status(1) is none
  expect board.has_worked(:m20, 14) and board.has_worked(:m20, 15)
  expect board.score() == 84 and board.points() == 12 and board.multipliers() == 7

  _ = board.remove(5)
  expect counting_id(board, :m20, "DL1ABC") is none
  expect board.has_worked_country(:m40, 230) and not board.has_worked_country(:m20, 230)
  expect board.score() == 45 and board.points() == 9 and board.multipliers() == 5
}

test "a dupe in a new zone is quoted 0, and counts once the first contact is removed" {
  var board = Scoreboard.new(cq_zones)
  board.add(1, on(:m20, 14, 3, "dl1abc", 100, 230))
  expect board.score() == 6

  again = on(:m20, 15, 3, "dl1abc", 500, 230)
  expect board.quote(again) == 0
  board.add(2, again)
  expect board.summary(:m20).dupes == 1

  _ = board.remove(1)
  expect board.status(2) == :counts
}

test "a late entry takes over, and may lower the score" {
  var board = log_with_a_dupe()
  expect board.quote(late_entry) == -22
  board.add(6, late_entry)
  expect board.status(2) == :dupe and not board.has_worked_country(:m20, 227)
  expect board.score() == 50 and board.points() == 10 and board.multipliers() == 5
  expect board.summary(:m20) == Summary { contacts: 3, dupes: 2, points: 7, zones: 2, countries: 1 }

  for order in every_order(json.decode_strict<List<Entry>>(json.encode(board.entries()))) {
    rebuilt = Scoreboard.replay(cq_zones, order)
    expect rebuilt.score() == 50 and dupes_in(rebuilt) == [2, 5]
  }

  _ = board.remove(6)
  expect board.score() == 72 and dupes_in(board) == [5]
}

test "a removal may raise the score, and logging the contact again lowers it as quoted" {
  var board = Scoreboard.new(cq_zones)
  earliest = on(:m20, 14, 1, "DL1ABC", 100, 230)
  board.add(1, earliest)
  board.add(2, on(:m20, 15, 3, "DL1ABC", 200, 230))
  expect board.score() == 2

  _ = board.remove(1)
  expect board.score() == 6 and board.quote(earliest) == -4

  board.add(1, earliest)
  expect board.score() == 2 and ids_of(board) == [2, 1]
}

test "a tie goes by points, zone, country and id" {
  tied: List<Entry> = [
    Entry { id: 1, contact: on(:m15, 4, 2, "K1A", 60, 1) },
    Entry { id: 2, contact: on(:m15, 5, 3, "K1A", 60, 1) },
    Entry { id: 3, contact: on(:m15, 4, 3, "K1A", 60, 291) },
    Entry { id: 4, contact: on(:m15, 4, 3, "K1A", 60, 1) },
    Entry { id: 5, contact: on(:m15, 4, 3, "K1A", 60, none) },
    Entry { id: 6, contact: on(:m15, 4, 3, "K1A", 60, none) },
  ]

  for order in every_order(tied) {
    var board = Scoreboard.replay(cq_zones, order)
    for (id, score) in [(5, 3), (6, 3), (4, 6), (3, 6), (2, 6), (1, 4)] {
      expect counting_id(board, :m15, "K1A") == id and board.score() == score
      _ = board.remove(id)
    }

    expect counting_id(board, :m15, "K1A") is none and board.score() == 0
  }
}

test "a dupe or a late entry that's refused changes nothing" {
  var board = log_without_dupes()
  outside = on(:m20, 41, 3, "DL1ABC", 500, 230)
  expect board.quote(outside) fails :zone_outside_contest(41)
  expect board.add(5, outside) fails :zone_outside_contest(41)
  expect board.add(3, late_entry) fails :id_in_use(3)
  expect counting_id(board, :m20, "F5XYZ") == 2 and board.score() == 72
}

test "a dupe's zone has to be the contest's, and is worked only once the dupe takes over" {
  saved = json.encode([
    Entry { id: 1, contact: on(:m20, 14, 3, "DL1ABC", 100, 230) },
    Entry { id: 2, contact: on(:m20, 41, 3, "DL1ABC", 500, 230) },
  ])

  log = json.decode_strict<List<Entry>>(saved)
  expect Scoreboard.replay(cq_zones, log) fails :zone_outside_contest(41)

  var board = Scoreboard.replay(itu_zones, log)
  expect board.score() == 6 and not board.has_worked(:m20, 41)

  _ = board.remove(1)
  expect board.mask(:m20).wrap_to_i128() == 1 << 40
}

fn every_order(log: [Entry]) -> List<List<Entry>> {
  if log.is_empty() { return [[]] }
  every_order(log[1..])
    .flat_map(rest => List.filled_by(log.size, at => rest[..at] + log[..1] + rest[at..]))
}
