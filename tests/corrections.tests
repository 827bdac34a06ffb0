// Correcting an entry where it stands.
import json
import zonemask { Contact, Entry, Scoreboard, Summary, Zone, cq_zones, itu_zones }
import ./helpers { dupes_in, ids_of, on, sign_of }

fn saved(board: Scoreboard) -> Text { json.encode(board.entries()) }

fn starting_log() -> Scoreboard {
  var board = Scoreboard.new(cq_zones)
  board.add(1, on(:m20, 14, 3, "DL1ABC", 100, 230))
  board.add(2, on(:m20, 15, 3, "F5XYZ", 200, 227))
  board.add(3, on(:m40, 25, 3, "JA1AAA", 300, 339))
  board.add(4, on(:m20, 5, 2))
  board
}

expect starting_log().score() == 77

test "a zone is corrected, and the entry stays where it is" {
  var board = starting_log()
  expect board.correct(2, on(:m20, 14, 3, "F5XYZ", 200, 227)) == on(:m20, 15, 3, "F5XYZ", 200, 227)
  expect board.needed(:m20).has(15)
  expect board.score() == 66 and board.points() == 11 and board.multipliers() == 6
  expect ids_of(board) == [1, 2, 3, 4]
}

test "a corrected band moves the contact to that band's mask and summary" {
  var board = starting_log()
  _ = board.correct(3, on(:m20, 25, 3, "JA1AAA", 300, 339))
  expect board.mask(:m40).wrap_to_i128() == 0
  expect board.summary(:m40) == Summary { contacts: 0, dupes: 0, points: 0, zones: 0, countries: 0 }
  expect board.summary(:m20)
    == Summary { contacts: 4, dupes: 0, points: 11, zones: 4, countries: 3 }
  expect board.score() == 77
}

test "a corrected call sign is kept in capitals, and leaves the score as it was" {
  var board = starting_log()
  _ = board.correct(1, on(:m20, 14, 3, "dl1abd", 100, 230))
  expect board.get(1)?.call.map(call => "{call.sign}") == "DL1ABD"
  expect board.score() == 77
}

test "an entry gains a call sign and a country, and loses them again" {
  var board = starting_log()
  previous = board.correct(4, on(:m20, 5, 2, "W1AW", 400, 291)) else panic("it's in the log")
  expect board.has_worked_country(:m20, 291)
  expect board.score() == 88 and board.points() == 11 and board.multipliers() == 8

  _ = board.correct(4, previous)
  expect board.score() == 77 and saved(board) == saved(starting_log())
}

test "making the same correction again changes nothing" {
  var board = starting_log()
  one_point = on(:m20, 14, 1, "DL1ABC", 100, 230)
  _ = board.correct(1, one_point)
  expect board.score() == 63 and board.points() == 9 and board.multipliers() == 7
  expect board.correct(1, one_point) == one_point
  expect board.score() == 63
}

test "an entry that a removal moved keeps its new place" {
  var board = starting_log()
  _ = board.remove(1)
  expect ids_of(board) == [4, 2, 3]
  _ = board.correct(4, on(:m20, 5, 3))
  expect ids_of(board) == [4, 2, 3]
  expect board.score() == 45 and board.points() == 9 and board.multipliers() == 5
}

test "no entry is made by correcting it, and a wrong zone is named first" {
  var board = starting_log()
  expect board.correct(9, on(:m20, 14, 3)) is none
  expect board.correct(9, on(:m20, 41, 3)) fails :zone_outside_contest(41)
  expect board.get(9) is none and saved(board) == saved(starting_log()) and board.score() == 77
}

test "a correction takes away a zone that no other entry has, and undoing it brings that back" {
  var board = Scoreboard.new(cq_zones)
  board.add(1, on(:m20, 15, 3))
  board.add(2, on(:m20, 14, 3))

  previous = board.correct(1, on(:m20, 14, 3)) else panic("it's logged")
  expect board.score() == 6
  expect ids_of(board) == [1, 2]

  _ = board.correct(1, previous)
  expect board.score() == 12
}

test "a correction to a zone that the contest doesn't have leaves the entry as it was" {
  var board = starting_log()
  expect board.correct(2, on(:m40, 41, 1, "K1A", 50, 291)) fails :zone_outside_contest(41)
  expect saved(board) == saved(starting_log()) and board.score() == 77
  expect board.correct(2, on(:m20, 40, 3, "F5XYZ", 200, 227))?.zone == 15
}

test "a corrected call sign makes a dupe of an entry, and correcting it back clears it" {
  var board = starting_log()
  previous = board.correct(2, on(:m20, 15, 3, "DL1ABC", 200, 227)) else panic("it's in the log")
  expect dupes_in(board) == [2] and board.score() == 8 * 5
  expect board.summary(:m20) == Summary { contacts: 2, dupes: 1, points: 5, zones: 2, countries: 1 }

  _ = board.correct(2, previous)
  expect dupes_in(board).is_empty() and board.score() == 77
}

test "a corrected time changes which of a station's entries counts" {
  var board = starting_log()
  board.add(5, on(:m20, 16, 1, "DL1ABC", 500, 230))
  (id, contact) =
    each((1, on(:m20, 14, 3, "DL1ABC", 600, 230)), (5, on(:m20, 16, 1, "DL1ABC", 50, 230)))

  _ = board.correct(id, contact)
  expect dupes_in(board) == [1] and board.score() == 9 * 7
  expect board.has_worked(:m20, 16) and not board.has_worked(:m20, 14)
  expect ids_of(board) == [1, 2, 3, 4, 5]
}

test "one correction hands over at the old station and takes over at the new" {
  var board = starting_log()
  board.add(5, on(:m20, 16, 1, "DL1ABC", 500, 230))
  _ = board.correct(1, on(:m40, 24, 2, "JA1AAA", 100, 339))
  expect dupes_in(board) == [3] and board.score() == 8 * 7
  expect board.summary(:m20) == Summary { contacts: 3, dupes: 0, points: 6, zones: 3, countries: 2 }
  expect board.summary(:m40) == Summary { contacts: 1, dupes: 1, points: 2, zones: 1, countries: 1 }
}

test "a dupe that was corrected takes over as it's now written" {
  var board = starting_log()
  board.add(5, on(:m20, 16, 1, "DL1ABC", 500, 230))
  board.add(6, on(:m20, 17, 1, "DL1ABC", 600, 230))
  board.add(7, on(:m20, 18, 1, "DL1ABC", 700, 230))
  _ = board.correct(5, on(:m20, 19, 2, "DL1ABC", 500, 230))
  expect dupes_in(board) == [5, 6, 7] and board.score() == 77
  expect ids_of(board) == [1, 2, 3, 4, 5, 6, 7]

  _ = board.remove(1)
  expect board.status(5) == :counts and board.score() == 10 * 7
  expect board.has_worked(:m20, 19) and not board.has_worked(:m20, 16)
}

fn station_with_a_dupe() -> Scoreboard {
  var board = Scoreboard.new(cq_zones)
  board.add(1, on(:m20, 14, 3, "DL1ABC", 100, 230))
  board.add(2, on(:m20, 15, 2, "DL1ABC", 200, 230))
  board
}

test "a dupe that's corrected to another band counts there" {
  var board = station_with_a_dupe()
  logged = board.get(2) else panic("it's logged")
  _ = board.correct(2, Contact { ..logged, band: :m40 })
  expect board.summary(:m20) == Summary { contacts: 1, dupes: 0, points: 3, zones: 1, countries: 1 }
  expect board.summary(:m40) == Summary { contacts: 1, dupes: 0, points: 2, zones: 1, countries: 1 }
  expect board.score() == 20
}

test "an entry that loses its call sign still counts, and its dupe takes over the station" {
  var board = station_with_a_dupe()
  logged = board.get(1) else panic("it's logged")
  _ = board.correct(1, Contact { ..logged, call: none })
  expect board.status(1) == :counts and board.status(2) == :counts
  expect board.counting_entry(:m20, sign_of("DL1ABC"))?.id == 2
  expect board.summary(:m20) == Summary { contacts: 2, dupes: 0, points: 5, zones: 2, countries: 1 }
  expect board.score() == 15
}

test "in a contest of one zone, a corrected band changes where that zone is needed" {
  var board = Scoreboard.new(1)
  board.add(1, on(:m20, 1, 2, "K1A", 10, 291))
  expect board.needed(:m20).is_empty() and board.needed(:m40) == [1]
  expect board.correct(1, on(:m40, 2, 2, "K1A", 10, 291)) fails :zone_outside_contest(2)

  _ = board.correct(1, on(:m40, 1, 2, "K1A", 10, 291))
  expect board.needed(:m20) == [1] and board.needed(:m40).is_empty() and board.score() == 4
}

// Changes an entry's zone as README.md shows.
fn change_zone(edit board: Scoreboard, id: Int, zone: Zone) {
  logged = board.get(id) else panic("it's logged")
  _ = board.correct(id, Contact { ..logged, zone })
}

test "changing a zone keeps the rest, and a correction erases what it leaves out" {
  first = Entry { id: 1, contact: on(:m20, 14, 3, "DL1ABC", 100, 230) }
  dupe = Entry { id: 2, contact: on(:m20, 15, 3, "DL1ABC", 500, 230) }
  var board = Scoreboard.replay(cq_zones, [first, dupe])
  change_zone(edit board, 2, 16)
  expect board.entries() == [first, Entry { id: 2, contact: on(:m20, 16, 3, "DL1ABC", 500, 230) }]
  expect board.status(2) == :dupe and board.score() == 6

  bare = on(:m20, 16, 3)
  _ = board.correct(2, bare)
  expect board.get(2) == bare and board.status(2) == :counts
  expect board.score() == 18 and board.points() == 6 and board.multipliers() == 3
}

test "changing any contact's zone changes nothing else in it" (
  id: Int,
  contact: Contact,
  zone: Zone,
) {
  var board = Scoreboard.new(itu_zones)
  board.add(id, contact)
  change_zone(edit board, id, zone)
  expect board.get(id)?.zone == zone

  change_zone(edit board, id, contact.zone)
  expect board.get(id) == contact
}
