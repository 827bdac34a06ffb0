// These rules are proved for every call that meets their requirements. This shows that such calls
// exist, and that they return.
test "each rule holds of a real log" {
  log: List<Entry> = [
    Entry { id: 1, contact: Contact { band: :m20, zone: 14, points: 3 } },
    Entry { id: 2, contact: Contact { band: :m20, zone: 14, points: 1 } },
    Entry { id: 3, contact: Contact { band: :m40, zone: 90, points: 0 } },
  ]

  board = Scoreboard.replay(90, log)
  band = each(Band.m20, Band.m40)
  contact = Contact { band, zone: 14, points: 2, country: 230 }
  expect quote_is_kept(board, 4, contact)
  expect order_is_ignored(90, log, log.reversed(), band)
  expect replay_rebuilds(board, band)
  expect remove_undoes_add(board, 4, contact, band)
  expect only_a_new_zone_counts(board, 4, contact, :m40, 14, 230)
  for id in 1..=4 { expect removal_costs_its_quote(board, id) }
}
