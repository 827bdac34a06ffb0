// An importer can write claims of its own with the package's spec functions. These are proved from
// outside the package, with no proof steps, so `stet prove` fails if one of those names goes, or if
// such a claim stops holding. The prover can read the package's code here. A program that trusts a
// published version may get less, so try these there too before you remove one of its claims.
must be proved

import zonemask { Contact, Entry, Refusal, Scoreboard, Zone, is_valid_log, reason_for }

pub fn start(zone_count: Zone) -> Scoreboard {
  claim result.logged().is_empty() and result.ids().is_empty() and result.counted().is_empty()

  Scoreboard.new(zone_count)
}

pub fn replay(zone_count: Zone, entries: [Entry]) -> Scoreboard fails Refusal {
  claim succeeds == is_valid_log(zone_count, entries)
  claim if succeeds { result.logged() == entries.map(entry => entry.contact) }
  claim if succeeds { result.ids() == entries.map(entry => entry.id) }

  Scoreboard.replay(zone_count, entries)
}

pub fn list(board: Scoreboard) -> List<Entry> {
  claim result.map(entry => entry.id) == board.ids()
  claim result.map(entry => entry.contact) == board.logged()
  claim every i in 0..result.size {
    every j in 0..i { result[i].id != result[j].id }
  }

  board.entries()
}

pub fn add(edit board: Scoreboard, id: Int, contact: Contact) fails Refusal {
  claim if fails refusal { refusal == reason_for(board.zone_count, id, contact) }
  claim if succeeds { board.logged() == (old board).logged() + [contact] }
  claim if succeeds { board.ids() == (old board).ids() + [id] }

  board.add(id, contact)
}

pub fn remove(edit board: Scoreboard, id: Int) -> Contact? {
  claim if result is some(removed) {
    is_permutation(board.logged() + [removed], (old board).logged())
  }

  board.remove(id)
}

pub fn find_rival(board: Scoreboard, contact: Contact) -> Entry? {
  claim result == board.rival_of(contact)
  claim if result is some(rival) { board.log().has(rival) }

  board.counting_entry(contact.band, (try contact.call).sign)
}
