// Rules about several calls, each of which is a function that makes them. This file is only here
// for its proofs, and the package's users can't import it.

// zonemask.stet doesn't import this file, so its `must` lines don't reach these rules. A claim says
// nothing of a call that panics, so they also need the second line to hold for every log.
must be proved
must not panic

import json
import ./dupes { counting, dupes_on, is_dupe }
import ./scoring
import ./zonemask { Band, Contact, Country, Entry, Scoreboard, Summary, Zone, is_valid_log }

// A quote is the difference between the scores before and after logging the contact, and logging it
// never lowers the score unless it takes over.
pub fn quote_is_kept(take board: Scoreboard, id: Int, contact: Contact) -> Bool {
  require contact.zone <= board.zone_count, board.get(id) is none
  claim succeeds and result

  before = board.score()
  quote = board.quote(contact)
  was_worked = is_station_worked(board, contact)
  spec log = board.log()
  board.add(id, contact)
  prove is_dupe(board.log(), Entry { id, contact }) == is_dupe(log, Entry { id, contact })
  took_over = was_worked and board.status(id) == :counts
  board.score() - before == quote and (board.score() >= before or took_over)
}

// If a log can be replayed, then so can any other order of it, with the same masks and score.
pub fn order_is_ignored(zone_count: Zone, log: [Entry], shuffled: [Entry], band: Band) -> Bool {
  proved require is_permutation(log, shuffled), is_valid_log(zone_count, log)
  claim succeeds and result

  first = Scoreboard.replay(zone_count, log)
  second = Scoreboard.replay(zone_count, shuffled)
  proof same_log_same_mask_and_score(first, second, band)
  first.mask(band) == second.mask(band) and first.score() == second.score()
}

// Replaying a scoreboard's entries rebuilds its masks and score, whatever was removed from it.
pub fn replay_rebuilds(board: Scoreboard, band: Band) -> Bool {
  claim succeeds and result

  rebuilt = Scoreboard.replay(board.zone_count, board.entries())
  rebuilt.mask(band) == board.mask(band) and rebuilt.score() == board.score()
}

// A log that's written as JSON reads back the same, so it too rebuilds the masks and score.
// README.md shows the first of these readers, and older programs use the others.
pub fn saved_log_reads_back(log: List<Entry>) -> Bool {
  claim succeeds and result

  saved = json.encode(log)
  json.decode_strict<List<Entry>>(saved) == log
    and json.decode<List<Entry>>(saved) == log
    and json.try_decode<List<Entry>>(saved) == log
}

// Removing a contact that has just been logged puts the entries, the masks and the score back.
pub fn remove_undoes_add(board: Scoreboard, id: Int, contact: Contact, band: Band) -> Bool {
  require contact.zone <= board.zone_count, board.get(id) is none
  claim succeeds and result

  var changed = copy board
  changed.add(id, contact)
  removed = changed.remove(id)
  proof same_log_same_mask_and_score(board, changed, band)
  removed == contact
    and changed.entries() == board.entries()
    and changed.mask(band) == board.mask(band)
    and changed.score() == board.score()
}

// A correction lists each entry where it was, and every other one with the contact that it had.
pub fn correction_moves_nothing(board: Scoreboard, id: Int, contact: Contact) -> Bool {
  require contact.zone <= board.zone_count
  claim succeeds and result

  var changed = copy board
  _ = changed.correct(id, contact)
  changed.entries()
    == board.entries().map(entry => if entry.id == id { Entry { id, contact } } else { entry })
}

// Correcting an entry back to the contact that was returned puts the entries, the dupes, the masks,
// the lines and the score back.
pub fn correction_is_undone(
  board: Scoreboard,
  id: Int,
  contact: Contact,
  other: Int,
  band: Band,
) -> Bool {
  require contact.zone <= board.zone_count, board.get(id) is not none
  claim succeeds and result

  var changed = copy board
  previous = changed.correct(id, contact) else return false
  undone = changed.correct(id, previous)
  prove changed.log() == board.log()
  proof same_log_same_mask_and_score(board, changed, band)
  proof same_log_same_status_and_summary(board, changed, other, band)
  undone == contact
    and changed.entries() == board.entries()
    and changed.status(other) == board.status(other)
    and changed.mask(band) == board.mask(band)
    and changed.summary(band) == board.summary(band)
    and changed.score() == board.score()
}

// Removing any entry, however long ago it was logged, costs just what working that station again
// would bring, and so never raises the score unless a dupe takes over.
pub fn removal_costs_its_quote(take board: Scoreboard, id: Int) -> Bool {
  claim succeeds and result

  before = board.score()
  counted = board.status(id) == :counts
  spec log = board.log()
  removed = board.remove(id) else return board.score() == before
  spec entry = Entry { id, contact: removed }
  proof dupes.counting_ignores_order(board.log() + [entry], log)
  proof scoring.scoring_ignores_order(counting(board.log() + [entry]), counting(log))
  prove is_dupe(board.log() + [entry], entry) == is_dupe(board.log(), entry)
  was_taken_over = counted and is_station_worked(board, removed)
  before - board.score() == board.quote(removed) and (board.score() <= before or was_taken_over)
}

// Two scoreboards with the same entries have the same dupes, masks, lines and score, whatever was
// logged, corrected or removed on the way to each.
pub fn history_is_ignored(a: Scoreboard, b: Scoreboard, id: Int, band: Band) -> Bool {
  proved require is_permutation(a.entries(), b.entries())
  claim result

  proof same_log_same_mask_and_score(a, b, band)
  proof same_log_same_status_and_summary(a, b, id, band)
  a.status(id) == b.status(id)
    and a.mask(band) == b.mask(band)
    and a.summary(band) == b.summary(band)
    and a.score() == b.score()
}

// This and the next two rules are said in terms of the calls alone, so that they don't share a
// mistake in dupes.stet or scoring.stet. Of any entry and the one that counts for its station, that
// one is no later, and the other is a dupe. An entry with no call sign counts.
pub fn a_station_counts_once(board: Scoreboard, id: Int) -> Bool {
  claim result

  contact = board.get(id) else return board.status(id) is none
  call = contact.call else return board.status(id) == :counts
  first = board.counting_entry(contact.band, call.sign) else return false
  first_call = first.contact.call else return false
  first_call.time <= call.time
    and board.status(first.id) == :counts
    and board.status(id) == if id == first.id { :counts } else { :dupe }
}

// A dupe is quoted 0, and changes nothing but the number of dupes on its band, whatever was copied.
pub fn a_dupe_earns_nothing(
  board: Scoreboard,
  id: Int,
  contact: Contact,
  band: Band,
  country: Country,
) -> Bool {
  require contact.zone <= board.zone_count, board.get(id) is none
  claim succeeds and result

  var changed = copy board
  changed.add(id, contact)
  if changed.status(id) != :dupe { return true }

  spec entry = Entry { id, contact }
  proof dupes.one_more_dupe(board.log(), entry, band)
  line = board.summary(band)
  board.quote(contact) == 0
    and changed.score() == board.score()
    and changed.mask(band) == board.mask(band)
    and changed.has_worked_country(band, country) == board.has_worked_country(band, country)
    and changed.summary(band) == Summary { ..line, dupes: line.dupes + Int(band == contact.band) }
}

// No zone or country is counted twice, and none is credited to the wrong band.
pub fn only_a_new_zone_or_country_counts(
  board: Scoreboard,
  id: Int,
  contact: Contact,
  band: Band,
  zone: Zone,
  country: Country,
) -> Bool {
  require contact.zone <= board.zone_count, board.get(id) is none
  require not is_station_worked(board, contact)
  claim succeeds and result

  var changed = copy board
  changed.add(id, contact)
  proof dupes.one_more_entry(board.log(), Entry { id, contact }, none)
  proof scoring.one_more_contact(board.counted(), contact)
  is_new = not board.has_worked(contact.band, contact.zone)
  is_new_country = contact.country is some(own) and not board.has_worked_country(contact.band, own)
  is_own = band == contact.band and zone == contact.zone
  is_own_country = band == contact.band and country == contact.country
  changed.multipliers() == board.multipliers() + Int(is_new) + Int(is_new_country)
    and changed.has_worked(band, zone) == (is_own or board.has_worked(band, zone))
    and changed.has_worked_country(band, country)
      == (is_own_country or board.has_worked_country(band, country))
}

// Says whether the log has a contact with this one's call sign on its band.
pub fn is_station_worked(board: Scoreboard, contact: Contact) -> Bool {
  contact.call is some(call) and board.counting_entry(contact.band, call.sign) is not none
}

proof fn same_log_same_mask_and_score(a: Scoreboard, b: Scoreboard, band: Band) {
  require is_permutation(a.log(), b.log())
  claim a.mask(band) == b.mask(band) and a.score() == b.score()

  dupes.counting_ignores_order(a.log(), b.log())
  scoring.scoring_ignores_order(a.counted(), b.counted())
}

proof fn same_log_same_status_and_summary(a: Scoreboard, b: Scoreboard, id: Int, band: Band) {
  // A proof's Ints have no limits, and importers can only assume this if it states the code's.
  require Int.min_value() <= id <= Int.max_value()
  require is_permutation(a.log(), b.log())
  claim a.status(id) == b.status(id) and a.summary(band) == b.summary(band)

  dupes.counting_ignores_order(a.log(), b.log())
  scoring.scoring_ignores_order(a.counted(), b.counted())
  prove if a.get(id) is some(contact) {
    a.log().has(Entry { id, contact }) and b.log().has(Entry { id, contact })
  }

  prove if b.get(id) is some(contact) {
    b.log().has(Entry { id, contact }) and a.log().has(Entry { id, contact })
  }

  prove a.get(id) == b.get(id)
  prove dupes_on(a.log(), band) == dupes_on(b.log(), band)
}
