// Rules about several calls, each of which is a function that makes them. This file is only here
// for its proofs, and the package's users can't import it.
import ./zonemask { Contact, Scoreboard }

// A quote is the difference between the scores before and after logging the contact, and logging it
// never lowers the score.
pub fn quote_is_kept(take board: Scoreboard, id: Int, contact: Contact) -> Bool {
  require contact.zone <= board.zone_count, board.get(id) is none
  claim succeeds and result

  before = board.score()
  quote = board.quote(contact)
  board.add(id, contact)
  board.score() - before == quote and board.score() >= before
}
