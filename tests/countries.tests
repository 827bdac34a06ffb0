import json
import zonemask { Contact, Country, Entry, Scoreboard, cq_zones }
import ./helpers { on }

test "a country is one multiplier on each band, and masks hold only zones" {
  var board = Scoreboard.new(cq_zones)
  board.add(1, on(:m20, 14, 3, country: 30))
  board.add(2, on(:m20, 15, 3, country: 30))
  board.add(3, on(:m40, 14, 3, country: 30))
  expect board.multipliers_on(:m20) == 3 and board.multipliers_on(:m40) == 2
  expect board.multipliers() == 5 and board.score() == 45
  expect board.has_worked_country(:m20, 30) and not board.has_worked_country(:m15, 30)
  expect not board.has_worked_country(:m20, 14) and not board.has_worked(:m20, 30)
  expect board.mask(:m40).wrap_to_i128() == 1 << 13
}

test "only the last contact with a country takes its multiplier with it" {
  var board = Scoreboard.new(cq_zones)
  country = each(1, 999)
  board.add(1, on(:m20, 14, 3, country: country))
  board.add(2, on(:m20, 14, 3, country: country))
  board.add(3, on(:m40, 14, 3, country: country))

  _ = board.remove(1)
  expect board.has_worked_country(:m20, country) and board.score() == 24
  _ = board.remove(2)
  expect not board.has_worked_country(:m20, country) and board.has_worked_country(:m40, country)
  expect board.score() == 6 and board.quote(on(:m20, 14, 3, country: country)) == 18
}

// This is case 6 of the ticket "Know the station".
test "contacts with no call sign all count, and one with no country is saved as before" {
  var board = Scoreboard.new(cq_zones)
  contact = Contact { band: :m20, zone: 14, points: 3 }
  board.add(1, contact)
  board.add(2, contact)
  expect board.score() == 6
  saved = `"contact":{"band":"m20","zone":14,"points":3}`
  expect json.encode(board.entries()) == "[\{\"id\":1,{saved}},\{\"id\":2,{saved}}]"
  expect board.quote(on(:m20, 14, 3, country: 230)) == 12
}

test "a country exists only from 1 to 999, whether it's typed or saved" {
  number = each(Int.min_value(), -1, 0, 1, 999, 1000, Int.max_value())
  saved =
    `{"id":7,"contact":{"band":"m20","zone":14,"points":3,"country":N}}`.replace("N", "{number}")
  if number == 1 or number == 999 {
    entry = Entry { id: 7, contact: on(:m20, 14, 3, country: number) }
    expect Country.of(number) == number
    expect json.decode<Entry>(saved) == entry and json.encode(entry) == saved
  } else {
    expect Country.of(number) is none
    expect json.decode<Entry>(saved) fails json.Error { path: "contact.country", .. }
  }
}
