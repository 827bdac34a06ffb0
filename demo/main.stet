// A few minutes of a contest: some contacts, a choice of whom to call, a busted entry and a
// restart.
import json
import zonemask { Contact, Entry, Scoreboard, cq_zones }

fn describe(contact: Contact) -> Text { "zone {contact.zone} on {contact.band.label}" }

fn print_score(board: Scoreboard) {
  Console.print("{board.points()} points x {board.multipliers()} multipliers = {board.score()}")
}

// This refuses a log with a misspelled or misplaced field, which `json.decode` would drop.
fn restore(saved: Str) -> Scoreboard {
  Scoreboard.replay(cq_zones, json.decode_strict<List<Entry>>(saved))
}

fn main() {
  var board = Scoreboard.new(cq_zones)
  board.add(1, Contact { band: :m20, zone: 14, points: 3 })
  board.add(2, Contact { band: :m20, zone: 14, points: 3 })
  board.add(3, Contact { band: :m20, zone: 25, points: 3 })
  board.add(4, Contact { band: :m40, zone: 14, points: 3 })
  print_score(board)

  // Here the new zone is the better call, though it has no points of its own.
  for spot in [
    Contact { band: :m20, zone: 14, points: 3 },
    Contact { band: :m20, zone: 5, points: 0 },
  ] {
    Console.print("A {spot.points}-point contact in {describe(spot)} would add {board.quote(spot)}")
  }

  if board.remove(3) is some(busted) { Console.print("Busted: {describe(busted)}") }
  print_score(board)
  Console.print("Still needed on 20m: {board.needed(:m20).size} zones")

  saved = json.encode(board.entries())
  Console.print("After a restart:")
  print_score(restore(saved))
}
