// A call that's refused says why, and changes nothing. Corrections and dupes that are refused are
// tested with the other corrections and dupes.
import zonemask { Entry, Refusal, Scoreboard, cq_zones, itu_zones }
import ./helpers { on }

test "a zone that the contest doesn't have is refused" {
  var board = Scoreboard.new(cq_zones)
  board.add(1, on(:m20, 40, 3))
  expect board.add(2, on(:m20, 41, 3)) fails :zone_outside_contest(41)
  expect board.get(2) is none and board.score() == 3
}

test "an id can't be logged twice" {
  var board = Scoreboard.new(itu_zones)
  board.add(7, on(:m20, 90, 3))
  expect board.add(7, on(:m40, 8, 5)) fails :id_in_use(7)
  expect board.get(7) == on(:m20, 90, 3) and board.score() == 3
}

test "a refusal names the zone or the id, and the zone if both are wrong" {
  var board = Scoreboard.new(cq_zones)
  board.add(-7, on(:m20, 14, 3))
  expect board.add(-7, on(:m20, 14, 3)) fails :id_in_use(-7)
  expect board.add(-7, on(:m20, 75, 3)) fails :zone_outside_contest(75)
  expect board.quote(on(:m20, 75, 3)) fails :zone_outside_contest(75)
}

test "a log with a repeated id or another contest's zone isn't replayed" {
  entry = Entry { id: 1, contact: on(:m20, 41, 3) }
  expect Scoreboard.replay(itu_zones, [entry, entry]) fails :id_in_use(1)
  expect Scoreboard.replay(cq_zones, [entry]) fails :zone_outside_contest(41)
}

test "a replay reports the first entry that's wrong" {
  good = Entry { id: 1, contact: on(:m20, 14, 3) }
  outside = Entry { id: 2, contact: on(:m20, 75, 3) }
  expect Scoreboard.replay(cq_zones, [good, good, outside]) fails :id_in_use(1)
  expect Scoreboard.replay(cq_zones, [good, outside, good]) fails :zone_outside_contest(75)
}

expect "{Refusal.zone_outside_contest(41)}" == "this contest has no zone 41"
expect "{Refusal.id_in_use(7)}" == "the log already has an entry 7"
