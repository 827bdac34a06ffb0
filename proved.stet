// Rules about several calls, each of which is a function that makes them. This file is only here
// for its proofs, and the package's users can't import it.
import ./scoring
import ./zonemask { Band, Contact, Entry, Scoreboard, Zone, is_valid_log }

// A quote is the difference between the scores before and after logging the contact, and logging it
// never lowers the score.
pub fn quote_is_kept(take board: Scoreboard, id: Int, contact: Contact) -> Bool {
  require contact.zone <= board.zone_count, board.get(id) is none
  claim succeeds and result

  before = board.score()
  quote = board.quote(contact)
  board.add(id, contact)
  board.score() - before == quote and board.score() >= before
}

// If a log can be replayed, then so can any other order of it, with the same masks and score.
pub fn order_is_ignored(zone_count: Zone, log: [Entry], shuffled: [Entry], band: Band) -> Bool {
  proved require is_permutation(log, shuffled), is_valid_log(zone_count, log)
  claim succeeds and result

  proof validity_ignores_order(zone_count, log, shuffled)
  first = Scoreboard.replay(zone_count, log)
  second = Scoreboard.replay(zone_count, shuffled)
  proof permutation_map(log, shuffled, entry => entry.contact)
  proof scoring.scoring_ignores_order(first.logged(), second.logged())
  first.mask(band) == second.mask(band) and first.score() == second.score()
}

// Replaying a scoreboard's entries rebuilds its masks and score, whatever was removed from it.
pub fn replay_rebuilds(board: Scoreboard, band: Band) -> Bool {
  claim succeeds and result

  rebuilt = Scoreboard.replay(board.zone_count, board.entries())
  rebuilt.mask(band) == board.mask(band) and rebuilt.score() == board.score()
}

proof fn validity_ignores_order(zone_count: Zone, a: [Entry], b: [Entry]) {
  require is_permutation(a, b)
  claim is_valid_log(zone_count, a) == is_valid_log(zone_count, b)

  permutation_distinct(a, b, entry => entry.id)
}
