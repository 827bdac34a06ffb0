// Listing a log's entries, and replaying them.
import u128 { U128 }
import zonemask { Entry, Scoreboard, cq_zones, itu_zones }
import ./helpers { ids_of, on }

test "entries are listed as they were logged, and a removal moves the last one into the gap" {
  var board = Scoreboard.new(cq_zones)
  for id in [30, 10, 50, 20, 40] { board.add(id, on(:m20, 14, 3)) }
  expect ids_of(board) == [30, 10, 50, 20, 40]

  _ = board.remove(10)
  expect ids_of(board) == [30, 40, 50, 20]
  _ = board.remove(20)
  expect ids_of(board) == [30, 40, 50]
  board.add(10, on(:m40, 5, 2))
  expect ids_of(board) == [30, 40, 50, 10]
  _ = board.remove(30)
  expect ids_of(board) == [10, 40, 50]
  expect ids_of(Scoreboard.replay(cq_zones, board.entries())) == [10, 40, 50]
}

test "a removed entry isn't listed" {
  var board = Scoreboard.new(cq_zones)
  board.add(1, on(:m20, 14, 3))
  board.add(2, on(:m40, 5, 2))
  _ = board.remove(1)
  expect board.entries() == [Entry { id: 2, contact: on(:m40, 5, 2) }]
}

test "a removed entry's id can be used again" {
  var board = Scoreboard.new(cq_zones)
  board.add(1, on(:m20, 14, 3))
  _ = board.remove(1)
  board.add(1, on(:m20, 15, 3))
  expect board.has_worked(:m20, 15) and not board.has_worked(:m20, 14) and board.score() == 3
}

test "a log replays to the same masks and score in every order" {
  var log: List<Entry> = [
    Entry { id: 1, contact: on(:m20, 14, 3) },
    Entry { id: 2, contact: on(:m20, 14, 1) },
    Entry { id: 3, contact: on(:m40, 14, 2) },
    Entry { id: 4, contact: on(:m20, 90, 0) },
  ]

  log.swap(0, each(0..4))
  log.swap(1, each(1..4))
  log.swap(2, each(2..4))
  board = Scoreboard.replay(itu_zones, log)
  expect board.mask(:m20) == U128 { high: 1 << 25, low: 1 << 13 }
  expect board.mask(:m40) == U128 { low: 1 << 13 }
  expect board.score() == 18
}

expect Scoreboard.replay(cq_zones, []).score() == 0
