// Countries as multipliers.
import zonemask { Contact, Country, Scoreboard, cq_zones }
import ./helpers { on }

test "a country is one multiplier on each band, and masks hold only zones" {
  var board = Scoreboard.new(cq_zones)
  board.add(1, on(:m20, 14, 3, country: 30))
  board.add(2, on(:m20, 15, 3, country: 30))
  board.add(3, on(:m40, 14, 3, country: 30))
  expect board.multipliers_on(:m20) == 3 and board.multipliers_on(:m40) == 2
  expect board.multipliers() == 5 and board.score() == 45
  expect board.has_worked_country(:m20, 30) and not board.has_worked_country(:m15, 30)
  expect not board.has_worked_country(:m20, 14) and not board.has_worked(:m20, 30)
  expect board.mask(:m40).wrap_to_i128() == 1 << 13
}

test "only the last contact with a country takes its multiplier with it" {
  var board = Scoreboard.new(cq_zones)
  country = each(1, 999)
  board.add(1, on(:m20, 14, 3, country: country))
  board.add(2, on(:m20, 14, 3, country: country))
  board.add(3, on(:m40, 14, 3, country: country))

  _ = board.remove(1)
  expect board.has_worked_country(:m20, country) and board.score() == 24
  _ = board.remove(2)
  expect not board.has_worked_country(:m20, country) and board.has_worked_country(:m40, country)
  expect board.score() == 6 and board.quote(on(:m20, 14, 3, country: country)) == 18
}

test "contacts with no call sign all count, and a country adds a multiplier to their zone" {
  var board = Scoreboard.new(cq_zones)
  contact = Contact { band: :m20, zone: 14, points: 3 }
  board.add(1, contact)
  board.add(2, contact)
  expect board.score() == 6
  expect board.quote(on(:m20, 14, 3, country: 230)) == 12
}

test "a contact with no points brings its zone and its country" {
  var board = Scoreboard.new(cq_zones)
  board.add(1, on(:m20, 14, 0, "DL1ABC", 100, 230))
  expect board.multipliers() == 2 and board.score() == 0
  expect board.quote(on(:m40, 5, 2, "K1A", 200, 291)) == 8
}

test "a typed country exists only from 1 to 999" {
  number = each(Int.min_value(), -1, 0, 1, 999, 1000, Int.max_value())
  if number == 1 or number == 999 {
    expect Country.of(number) == number
  } else {
    expect Country.of(number) is none
  }
}
