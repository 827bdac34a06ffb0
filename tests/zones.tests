// Zones as multipliers: their masks, the score and the quotes that they give, and which are needed.
import u128 { U128 }
import zonemask { Band, Scoreboard, Zone, cq_zones, itu_zones }
import ./helpers { on }

test "an empty log scores nothing" {
  board = Scoreboard.new(cq_zones)
  expect board.score() == 0 and board.points() == 0 and board.multipliers() == 0
  expect board.mask(each(Band.all)) == u128.zero
}

test "a zone counts once per band" {
  var board = Scoreboard.new(cq_zones)
  board.add(1, on(:m20, 14, 3))
  board.add(2, on(:m20, 14, 3))
  expect board.multipliers() == 1 and board.score() == 6

  board.add(3, on(:m40, 14, 1))
  board.add(4, on(:m20, 1, 2))
  expect board.multipliers_on(:m20) == 2 and board.multipliers_on(:m40) == 1
  expect board.points() == 9 and board.multipliers() == 3 and board.score() == 27
  expect board.mask(:m20) == U128 { low: 0b10_0000_0000_0001 }
  expect board.has_worked(:m40, 14) and not board.has_worked(:m40, 1)
}

test "a contact with no points still counts its zone" {
  var board = Scoreboard.new(cq_zones)
  board.add(1, on(:m20, 5, 0))
  board.add(2, on(:m20, 14, 3))
  expect board.score() == 6
}

test "the most points in every zone of every band are scored exactly" {
  var board = Scoreboard.new(itu_zones), id = 0
  for band in Band.all {
    for zone in 1..=90 {
      id += 1
      board.add(id, on(band, zone, 0xffff_ffff))
    }
  }

  expect board.multipliers() == 2970 and board.score() == 37_885_477_012_465_500
}

test "only the last contact in a zone takes its bit with it" {
  var board = Scoreboard.new(itu_zones)
  zone = each(1, 64, 65, 90)
  board.add(1, on(:m20, zone, 3))
  board.add(2, on(:m20, zone, 1))
  board.add(3, on(:m40, zone, 5))

  expect board.remove(1) == on(:m20, zone, 3)
  expect board.has_worked(:m20, zone) and board.score() == 12

  expect board.remove(2) == on(:m20, zone, 1)
  expect board.mask(:m20) == u128.zero
  expect board.has_worked(:m40, zone) and board.score() == 5
}

test "removing an entry twice doesn't cost its twin's zone" {
  var board = Scoreboard.new(cq_zones)
  board.add(1, on(:m20, 14, 3))
  board.add(2, on(:m20, 14, 3))
  expect board.remove(1) is not none
  expect board.remove(1) is none
  expect board.has_worked(:m20, 14) and board.score() == 3
}

test "a quote counts a new zone against every point in the log" {
  var board = Scoreboard.new(cq_zones)
  expect board.quote(on(:m20, 14, 3)) == 3
  board.add(1, on(:m20, 14, 3))
  board.add(2, on(:m20, 25, 3))

  // The score is 6 points times 2 zones.
  expect board.quote(on(:m20, 14, 3)) == 9 * 2 - 12
  expect board.quote(on(:m40, 14, 3)) == 9 * 3 - 12
  expect board.quote(on(:m20, 5, 0)) == 6 * 3 - 12
  expect board.quote(on(:m20, 14, 0)) == 0
  expect board.quote(on(:m20, 41, 3)) fails :zone_outside_contest(41)
}

test "the zones needed on a band are the contest's that aren't worked there" {
  var board = Scoreboard.new(5)
  board.add(1, on(:m20, 5, 3))
  board.add(2, on(:m20, 2, 3))
  expect board.needed(:m20) == [1, 3, 4]
  expect board.needed(:m40) == [1, 2, 3, 4, 5]

  _ = board.remove(1)
  expect board.needed(:m20) == [1, 3, 4, 5]
}

test "nothing is needed once every zone is worked" {
  last = each(1, cq_zones, 64, 65, itu_zones)
  var board = Scoreboard.new(last)
  for zone in 1..last { board.add(zone, on(:m10, zone, 1)) }
  expect board.needed(:m10) == [last]

  board.add(last, on(:m10, last, 1))
  expect board.needed(:m10).is_empty()
}

test "contacts with no call sign are scored, quoted, removed and replayed" {
  var board = Scoreboard.new(cq_zones)
  board.add(1, on(:m20, 14, 3))
  board.add(2, on(:m20, 14, 3))
  expect board.score() == 6
  expect board.quote(on(:m40, 14, 1)) == 8

  _ = board.remove(1)
  expect board.has_worked(:m20, 14)
  expect Scoreboard.replay(cq_zones, board.entries()).needed(:m20).size == 39
}

test "a typed zone exists only from 1 to 90" {
  number = each(Int.min_value(), -1, 0, 1, 90, 91, 128, Int.max_value())
  expect (Zone.of(number) is not none) == (number == 1 or number == 90)
}
