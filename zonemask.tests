import ./tests/helpers { ids_of, on }

test "an empty log scores nothing" {
  board = Scoreboard.new(cq_zones)
  expect board.score() == 0 and board.points() == 0 and board.multipliers() == 0
  expect board.mask(each(Band.all)) == u128.zero
}

test "a zone counts once per band" {
  var board = Scoreboard.new(cq_zones)
  board.add(1, on(:m20, 14, 3))
  board.add(2, on(:m20, 14, 3))
  expect board.multipliers() == 1 and board.score() == 6

  board.add(3, on(:m40, 14, 1))
  board.add(4, on(:m20, 1, 2))
  expect board.multipliers_on(:m20) == 2 and board.multipliers_on(:m40) == 1
  expect board.points() == 9 and board.multipliers() == 3 and board.score() == 27
  expect board.mask(:m20) == U128 { low: 0b10_0000_0000_0001 }
  expect board.has_worked(:m40, 14) and not board.has_worked(:m40, 1)
}

test "a contact with no points still counts its zone" {
  var board = Scoreboard.new(cq_zones)
  board.add(1, on(:m20, 5, 0))
  board.add(2, on(:m20, 14, 3))
  expect board.score() == 6
}

test "a zone that the contest doesn't have is refused" {
  var board = Scoreboard.new(cq_zones)
  board.add(1, on(:m20, 40, 3))
  expect board.add(2, on(:m20, 41, 3)) fails :zone_outside_contest(41)
  expect board.get(2) is none and board.score() == 3
}

test "an id can't be logged twice" {
  var board = Scoreboard.new(itu_zones)
  board.add(7, on(:m20, 90, 3))
  expect board.add(7, on(:m40, 8, 5)) fails :id_in_use(7)
  expect board.get(7) == on(:m20, 90, 3) and board.score() == 3
}

test "a refusal names the zone or the id, and the zone if both are wrong" {
  var board = Scoreboard.new(cq_zones)
  board.add(-7, on(:m20, 14, 3))
  expect board.add(-7, on(:m20, 14, 3)) fails :id_in_use(-7)
  expect board.add(-7, on(:m20, 75, 3)) fails :zone_outside_contest(75)
  expect board.quote(on(:m20, 75, 3)) fails :zone_outside_contest(75)
}

test "the most points in every zone of every band are scored exactly" {
  var board = Scoreboard.new(itu_zones), id = 0
  for band in Band.all {
    for zone in 1..=90 {
      id += 1
      board.add(id, on(band, zone, 0xffff_ffff))
    }
  }

  expect board.multipliers() == 2970 and board.score() == 37_885_477_012_465_500
}

expect "{Refusal.zone_outside_contest(41)}" == "this contest has no zone 41"
expect "{Refusal.id_in_use(7)}" == "the log already has an entry 7"

test "only the last contact in a zone takes its bit with it" {
  var board = Scoreboard.new(itu_zones)
  zone = each(1, 64, 65, 90)
  board.add(1, on(:m20, zone, 3))
  board.add(2, on(:m20, zone, 1))
  board.add(3, on(:m40, zone, 5))

  expect board.remove(1) == on(:m20, zone, 3)
  expect board.has_worked(:m20, zone) and board.score() == 12

  expect board.remove(2) == on(:m20, zone, 1)
  expect board.mask(:m20) == u128.zero
  expect board.has_worked(:m40, zone) and board.score() == 5
}

test "removing an entry twice doesn't cost its twin's zone" {
  var board = Scoreboard.new(cq_zones)
  board.add(1, on(:m20, 14, 3))
  board.add(2, on(:m20, 14, 3))
  expect board.remove(1) is not none
  expect board.remove(1) is none
  expect board.has_worked(:m20, 14) and board.score() == 3
}

test "a removed entry's id can be used again" {
  var board = Scoreboard.new(cq_zones)
  board.add(1, on(:m20, 14, 3))
  _ = board.remove(1)
  board.add(1, on(:m20, 15, 3))
  expect board.has_worked(:m20, 15) and not board.has_worked(:m20, 14) and board.score() == 3
}

test "a quote counts a new zone against every point in the log" {
  var board = Scoreboard.new(cq_zones)
  expect board.quote(on(:m20, 14, 3)) == 3
  board.add(1, on(:m20, 14, 3))
  board.add(2, on(:m20, 25, 3))

  // The score is 6 points times 2 zones.
  expect board.quote(on(:m20, 14, 3)) == 9 * 2 - 12
  expect board.quote(on(:m40, 14, 3)) == 9 * 3 - 12
  expect board.quote(on(:m20, 5, 0)) == 6 * 3 - 12
  expect board.quote(on(:m20, 14, 0)) == 0
  expect board.quote(on(:m20, 41, 3)) fails :zone_outside_contest(41)
}

test "the zones needed on a band are the contest's that aren't worked there" {
  var board = Scoreboard.new(5)
  board.add(1, on(:m20, 5, 3))
  board.add(2, on(:m20, 2, 3))
  expect board.needed(:m20) == [1, 3, 4]
  expect board.needed(:m40) == [1, 2, 3, 4, 5]

  _ = board.remove(1)
  expect board.needed(:m20) == [1, 3, 4, 5]
}

test "nothing is needed once every zone is worked" {
  last = each(1, cq_zones, 64, 65, itu_zones)
  var board = Scoreboard.new(last)
  for zone in 1..last { board.add(zone, on(:m10, zone, 1)) }
  expect board.needed(:m10) == [last]

  board.add(last, on(:m10, last, 1))
  expect board.needed(:m10).is_empty()
}

test "a log replays to the same masks and score in every order" {
  var log: List<Entry> = [
    Entry { id: 1, contact: on(:m20, 14, 3) },
    Entry { id: 2, contact: on(:m20, 14, 1) },
    Entry { id: 3, contact: on(:m40, 14, 2) },
    Entry { id: 4, contact: on(:m20, 90, 0) },
  ]

  log.swap(0, each(0..4))
  log.swap(1, each(1..4))
  log.swap(2, each(2..4))
  board = Scoreboard.replay(itu_zones, log)
  expect board.mask(:m20) == U128 { high: 1 << 25, low: 1 << 13 }
  expect board.mask(:m40) == U128 { low: 1 << 13 }
  expect board.score() == 18
}

test "a removed entry isn't saved" {
  var board = Scoreboard.new(cq_zones)
  board.add(1, on(:m20, 14, 3))
  board.add(2, on(:m40, 5, 2))
  _ = board.remove(1)
  expect board.entries() == [Entry { id: 2, contact: on(:m40, 5, 2) }]
}

test "entries are listed as they were logged, and a removal moves the last one into the gap" {
  var board = Scoreboard.new(cq_zones)
  for id in [30, 10, 50, 20, 40] { board.add(id, on(:m20, 14, 3)) }
  expect ids_of(board) == [30, 10, 50, 20, 40]

  _ = board.remove(10)
  expect ids_of(board) == [30, 40, 50, 20]
  _ = board.remove(20)
  expect ids_of(board) == [30, 40, 50]
  board.add(10, on(:m40, 5, 2))
  expect ids_of(board) == [30, 40, 50, 10]
  _ = board.remove(30)
  expect ids_of(board) == [10, 40, 50]
  expect ids_of(Scoreboard.replay(cq_zones, board.entries())) == [10, 40, 50]
}

test "a log with a repeated id or another contest's zone isn't replayed" {
  entry = Entry { id: 1, contact: on(:m20, 41, 3) }
  expect Scoreboard.replay(itu_zones, [entry, entry]) fails :id_in_use(1)
  expect Scoreboard.replay(cq_zones, [entry]) fails :zone_outside_contest(41)
}

test "a replay reports the first entry that's wrong" {
  good = Entry { id: 1, contact: on(:m20, 14, 3) }
  outside = Entry { id: 2, contact: on(:m20, 75, 3) }
  expect Scoreboard.replay(cq_zones, [good, good, outside]) fails :id_in_use(1)
  expect Scoreboard.replay(cq_zones, [good, outside, good]) fails :zone_outside_contest(75)
}

expect Scoreboard.replay(cq_zones, []).score() == 0
