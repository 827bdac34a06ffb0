import ./tests/helpers { on }

// These rules are proved for every call that meets their requirements. This shows that such calls
// exist, and that they return.
test "each rule holds of a real log" {
  log: List<Entry> = [
    Entry { id: 1, contact: on(:m20, 14, 3) },
    Entry { id: 2, contact: on(:m20, 14, 1) },
    Entry { id: 3, contact: on(:m40, 90, 0) },
  ]

  board = Scoreboard.replay(90, log)
  band = each(Band.m20, Band.m40)
  contact = Contact { band, zone: 14, points: 2, country: 230 }
  expect quote_is_kept(board, 4, contact)
  expect order_is_ignored(90, log, log.reversed(), band)
  expect replay_rebuilds(board, band) and saved_log_reads_back(log)
  expect remove_undoes_add(board, 4, contact, band)
  expect only_a_new_zone_or_country_counts(board, 4, contact, :m40, 14, 230)
  for id in 1..=4 { expect removal_costs_its_quote(board, id) }
  for id in 1..=4 { expect correction_moves_nothing(board, id, contact) }
  for id in 1..=3 { expect correction_is_undone(board, id, contact, 1, band) }
}

test "each rule holds of a log with dupes" {
  log: List<Entry> = [
    Entry { id: 1, contact: on(:m20, 14, 1, "K1A", 20) },
    Entry { id: 2, contact: on(:m20, 15, 3, "K1A", 40, 1) },
    Entry { id: 3, contact: on(:m20, 14, 3) },
  ]

  board = Scoreboard.replay(90, log)
  contact = on(:m20, 14, 0, "K1A", each(10, 30))
  expect quote_is_kept(board, 4, contact)
  expect saved_log_reads_back(log)
  expect remove_undoes_add(board, 4, contact, :m20)
  expect a_dupe_earns_nothing(board, 4, contact, :m20, 1)
  for id in 1..=4 {
    expect removal_costs_its_quote(board, id) and a_station_counts_once(board, id)
    expect history_is_ignored(board, Scoreboard.replay(90, log.reversed()), id, :m20)
    expect correction_moves_nothing(board, id, contact)
    for corrected in 1..=3 {
      expect correction_is_undone(board, corrected, contact, id, :m20)
    }
  }
}
