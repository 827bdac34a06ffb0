// Keeps the stations, zones and countries that have been worked on each band of a radio contest,
// and the score that they give: the points of the contacts that count, times their zones and
// countries.

pub module

part lemmas/zonemask

must be proved
must not panic
must terminate

import u128 { U128 }
import ./band as bands
import ./call_sign
import ./contact
import ./dupes {
  comes_first, counting, dupes_on, has_distinct_ids, has_room_for, is_dupe, is_rival_of, is_with,
  takes_over,
}
import ./index { Index }
import ./mask as masks
import ./ranking { outranks }
import ./scoring {
  band_multipliers, contacts_in, contacts_on, countries_worked, is_country_worked, is_worked,
  less_one, multipliers_of, points_of, points_on, score_of, zones_worked,
}

pub type Band = bands.Band
pub type Zone = masks.Zone
pub type CallSign = call_sign.CallSign
pub type Call = contact.Call
pub type Country = contact.Country
pub type Contact = contact.Contact
pub type Entry = contact.Entry

// The numbers of zones in the two usual maps.
pub const cq_zones = 40
pub const itu_zones = 90

pub type Status = counts | dupe

// A band's line of the summary sheet. Only `dupes` includes the contacts that don't count.
pub data Summary { contacts: Int, dupes: Int, points: i128, zones: Int, countries: Int }

pub type Refusal = zone_outside_contest(Zone) | id_in_use(Int)

Refusal is Shown {
  fn text(self) -> Text {
    match self {
      :zone_outside_contest(zone) => "this contest has no zone {zone}"
      :id_in_use(id) => "the log already has an entry {id}"
    }
  }
}

pub type Scoreboard {
  // The contest's zones are numbered from 1 to this.
  pub readonly zone_count: Zone,
  // The log, by the caller's ids.
  contacts: Map<Int, Contact>,
  index: Index,
}
  claim every _, contact in @contacts { contact.zone <= @zone_count }
  claim @index.log == entries_in(@contacts)

// Starts an empty log, for a contest whose zones are numbered from 1 to zone_count.
pub fn Scoreboard.new(zone_count: Zone) -> Scoreboard {
  claim result.zone_count == zone_count and result.log().is_empty()

  Scoreboard { zone_count, contacts: Map(), index: Index.new() }
}

// Rebuilds a scoreboard from a saved log, whose entries may be in any order. It fails at the first
// entry that `add` would refuse, since skipping one would give a wrong score.
pub fn Scoreboard.replay(zone_count: Zone, entries: [Entry]) -> Scoreboard fails Refusal {
  claim succeeds == is_valid_log(zone_count, entries)
  claim if fails refusal {
    any at in 0..entries.size {
      is_valid_log(zone_count, entries[..at])
        and not is_valid_log(zone_count, entries[..at + 1])
        and refusal == reason_for(zone_count, entries[at].id, entries[at].contact)
    }
  }

  claim if succeeds { result.zone_count == zone_count and result.log() == entries }
  claim if succeeds {
    every entry in entries { result.get(entry.id) == entry.contact }
  }

  var board = Scoreboard.new(zone_count)
  board.contacts.reserve(entries.size)
  for at, entry in entries {
    invariant board.zone_count == zone_count and is_valid_log(zone_count, entries[..at])
    invariant board.log() == entries[..at]
    invariant every id: Int {
      board.get(id) is none or any done in entries[..at] { done.id == id }
    }

    board.add(entry.id, entry.contact)
  }

  board
}

// Returns the log, for saving and replaying. It's in the order that it was made, except that a
// removal moves the last entry into the gap.
pub fn Scoreboard.entries(self) -> List<Entry> {
  claim result == @log()
  claim is_valid_log(@zone_count, result)
  claim every entry in result { @get(entry.id) == entry.contact }

  @contacts.map((id, contact) => Entry { id, contact })
}

// Logs a contact under an id of the caller's choice, such as its serial number. If it's earlier
// than the one that counts for its station, it takes over.
pub fn Scoreboard.add(edit self, id: Int, contact: Contact) fails Refusal {
  claim fails == (contact.zone > @zone_count or (old self).get(id) is not none)
  claim if fails refusal { refusal == reason_for(@zone_count, id, contact) }
  claim if fails { identical(self, old self) }
  claim if succeeds { @log() == (old self).log() + [Entry { id, contact }] }
  claim if succeeds { @get(id) == contact }
  claim every other: Int { other == id or @get(other) == (old self).get(other) }
  claim @zone_count == old @zone_count

  @check_zone(contact.zone)
  if @contacts.has(id) { fail :id_in_use(id) }

  @contacts[id] = contact
  proof log_matches_map(old @contacts)
  @index.count_in(Entry { id, contact }, proof_only(entries_in(@contacts)))
}

// Takes a deleted or busted entry out of the log, and returns its contact. If the log has no such
// entry, as when it's been removed already, this returns none and changes nothing. If the entry
// counted, its station's next one takes over.
pub fn Scoreboard.remove(edit self, id: Int) -> Contact? {
  claim result == (old self).get(id) and @get(id) is none
  claim if result is some(contact) {
    is_permutation(@log() + [Entry { id, contact }], (old self).log())
  } else {
    identical(self, old self)
  }

  // This follows from the claim above, but the prover doesn't find that for a program that trusts a
  // published version, and so assumes these claims.
  claim if result is some(removed) { is_permutation(@logged() + [removed], (old self).logged()) }

  claim every other: Int { other == id or @get(other) == (old self).get(other) }
  claim @zone_count == old @zone_count

  // The last entry moves into the gap, and the others keep their places.
  spec before = (old self).ids()

  claim @ids().size == before.size - Int(result is not none)
  claim every at in 0..@ids().size {
    @ids()[at] == if before[at] == id { before[before.size - 1] } else { before[at] }
  }

  // The contact's own bit is cleared if it was the last that counted in its zone, and a dupe that
  // takes over sets its own. No other bit changes.
  claim if result is some(removed) {
    every band: Band {
      every zone: Zone {
        is_worked(@counted(), band, zone)
          == if is_dupe((old self).log(), Entry { id, contact: removed }) or band != removed.band {
            is_worked((old self).counted(), band, zone)
          } else if @rival_of(removed) is some(next) and next.contact.zone == zone {
            true
          } else if zone == removed.zone {
            contacts_in((old self).counted(), band, zone) > 1
          } else {
            is_worked((old self).counted(), band, zone)
          }
      }
    }
  }

  contact = try @contacts.swap_remove(id)
  entry = Entry { id, contact }
  spec log = entries_in(@contacts)
  proof log_matches_map(@contacts)
  @index.count_out(entry, proof_only(log))
  spec rival = @index.stations.rival_of(contact)
  proof index.rival_is_found(@index.stations, log, contact)
  proof dupes.one_less_entry((old self).log(), entry, log, rival)
  proof dupes.rival_counts(log, contact, rival)
  contact
}

// Replaces an entry's contact with what it should have been, and returns the contact as it was. The
// entry keeps its id and its place in the log. If the log has no such entry, this returns none and
// changes nothing. Other entries may take over or become dupes, at the old station and the new.
//
// Whatever `contact` leaves out is erased. To change one thing and keep the rest, start from what
// `get` returns, as in `Contact { ..logged, zone: 15 }`.
pub fn Scoreboard.correct(edit self, id: Int, contact: Contact) -> Contact? fails Refusal {
  claim fails == (contact.zone > @zone_count)
  claim if fails refusal { refusal == :zone_outside_contest(contact.zone) }
  claim if succeeds { result == (old self).get(id) }
  claim if fails or (old self).get(id) is none {
    identical(self, old self)
  } else {
    @get(id) == contact
  }

  // No other entry's contact changes, and no entry moves.
  claim every other: Int { other == id or @get(other) == (old self).get(other) }
  claim @ids() == (old self).ids()
  claim @zone_count == old @zone_count

  @check_zone(contact.zone)
  previous = try @get(id)
  @contacts[id] = contact
  spec rest = entries_besides(old @contacts, id)
  proof one_contact_replaced(old @contacts, @contacts, id, previous, contact)
  @index.count_out(Entry { id, contact: previous }, proof_only(rest))
  @index.count_in(Entry { id, contact }, proof_only(entries_in(@contacts)))
  previous
}

// Returns the contact that's logged under an id.
pub fn Scoreboard.get(self, id: Int) -> Contact? { @contacts.get(id) }

// Says whether an entry counts or is a dupe, or returns none if the log has no such entry.
pub fn Scoreboard.status(self, id: Int) -> Status? {
  claim (result is none) == (@get(id) is none)
  claim if @get(id) is some(contact) { (result == :dupe) == is_dupe(@log(), Entry { id, contact }) }

  contact = try @get(id)
  proof index.rival_is_found(@index.stations, @log(), contact)
  proof log_matches_map(@contacts)
  if @index.stations.rival_of(contact) is some(rival) and rival.id != id { :dupe } else { :counts }
}

// Returns the entry that counts for a call sign on a band, or none if it hasn't been worked there.
pub fn Scoreboard.counting_entry(self, band: Band, sign: CallSign) -> Entry? {
  claim (result is not none) == any entry in @log() { is_with(entry.contact, band, sign) }
  claim if result is some(entry) {
    @get(entry.id) == entry.contact
      and is_with(entry.contact, band, sign)
      and not is_dupe(@log(), entry)
  }

  proof log_matches_map(@contacts)
  @index.stations.counting_entry(band, sign)
}

pub fn Scoreboard.has_worked(self, band: Band, zone: Zone) -> Bool {
  claim result == is_worked(@counted(), band, zone)

  proof scoring.scoring_ignores_order(@index.totals.counted, @counted())
  @index.totals.mask(band).has(zone)
}

pub fn Scoreboard.has_worked_country(self, band: Band, country: Country) -> Bool {
  claim result == is_country_worked(@counted(), band, country)

  @index.totals.country_tally(band, country) > 0
}

// Returns a band's worked zones, in which zone n is bit n - 1, counting from the lowest.
pub fn Scoreboard.mask(self, band: Band) -> U128 {
  claim every k in 0..64 {
    has_bit(result.low, k) == is_worked(@counted(), band, k + 1)
      and has_bit(result.high, k) == is_worked(@counted(), band, k + 65)
  }

  @index.totals.mask(band).bits
}

// Lists the contest's zones that haven't been worked on a band, lowest first.
pub fn Scoreboard.needed(self, band: Band) -> List<Zone> {
  claim every zone: Zone {
    result.has(zone) == (zone <= @zone_count and not is_worked(@counted(), band, zone))
  }

  claim every i in 1..result.size { result[i - 1] < result[i] }

  @index.totals.mask(band).missing_up_to(@zone_count)
}

// Returns the number of zones and countries that have been worked on a band.
pub fn Scoreboard.multipliers_on(self, band: Band) -> Int {
  claim result == band_multipliers(@counted(), band)

  proof scoring.scoring_ignores_order(@index.totals.counted, @counted())
  @index.totals.mask(band).count() + @index.totals.lines[Int(band)].countries
}

pub fn Scoreboard.summary(self, band: Band) -> Summary {
  claim result.contacts == contacts_on(@counted(), band)
  claim result.dupes == dupes_on(@log(), band)
  claim result.points == points_on(@counted(), band)
  claim result.zones == zones_worked(@counted(), band)
  claim result.countries == countries_worked(@counted(), band)

  proof scoring.scoring_ignores_order(@index.totals.counted, @counted())
  line = @index.totals.lines[Int(band)]
  Summary {
    contacts: line.contacts,
    dupes: @index.dupe_count(band),
    points: line.points,
    zones: @index.totals.mask(band).count(),
    countries: line.countries,
  }
}

// Returns the number of zones and countries that have been worked, added up over all bands.
pub fn Scoreboard.multipliers(self) -> Int {
  claim result == multipliers_of(@counted())

  proof scoring.scoring_ignores_order(@index.totals.counted, @counted())
  @index.totals.multipliers()
}

// Returns the points of the contacts that count. This and the score are i128s, which no log can
// overflow.
pub fn Scoreboard.points(self) -> i128 {
  claim result == points_of(@counted())

  @index.totals.points
}

pub fn Scoreboard.score(self) -> i128 {
  claim result == score_of(@counted())

  proof scoring.scoring_ignores_order(@index.totals.counted, @counted())
  @index.totals.score()
}

// Returns exactly what logging a contact now would add to the score, without logging it. That's 0
// for a dupe, and may be less for a contact that takes over.
pub fn Scoreboard.quote(self, contact: Contact) -> i128 fails Refusal {
  claim fails == (contact.zone > @zone_count)
  claim if fails refusal { refusal == :zone_outside_contest(contact.zone) }

  // It doesn't matter which id the contact is then given.
  claim if succeeds {
    every id: Int {
      if @get(id) is none {
        result == score_of(counting(@log() + [Entry { id, contact }])) - score_of(@counted())
          and (result >= 0 or takes_over(@log(), Entry { id, contact }))
      }
    }
  }

  claim never allocates

  @check_zone(contact.zone)
  spec counted = @index.totals.counted
  proof index.rival_is_found(@index.stations, @log(), contact)
  proof log_matches_map(@contacts)
  prove every id: Int {
    if @get(id) is none {
      quote_is_right(counted, @log(), Entry { id, contact }, @rival_of(contact))
    }
  } by {
    quote_by_case(counted, @log(), Entry { id, contact }, @rival_of(contact))
  }

  rival = @index.stations.rival_of(contact) else return @index.totals.quote(contact)

  // If only their ids could part them, the two contacts are equal, so it's 0 whichever counts.
  if not outranks(Entry { id: rival.id, contact }, rival) { return 0 }

  // Without this step, the proof takes the longer search.
  proof dupes.rival_counts(@log(), contact, rival)
  @index.totals.quote_swap(rival.contact, contact)
}

fn Scoreboard.check_zone(self, zone: Zone) fails Refusal {
  if zone > @zone_count { fail :zone_outside_contest(zone) }
}

// The rest of this file is for the claims, and is never compiled.

spec fn entries_in(contacts: Map<Int, Contact>) -> List<Entry> {
  contacts.entry_list().map(each => Entry { id: each.key, contact: each.value })
}

// The entries that are in the log. The claims are written in terms of this and the next three.
pub spec fn Scoreboard.log(self) -> List<Entry> { entries_in(@contacts) }

// The contacts that count.
pub spec fn Scoreboard.counted(self) -> List<Contact> { counting(@log()) }

// All of the contacts, including the dupes.
pub spec fn Scoreboard.logged(self) -> List<Contact> { @contacts.values() }

// The ids of those contacts, in the same order.
pub spec fn Scoreboard.ids(self) -> List<Int> { @contacts.keys() }

// A contact's rival is what `counting_entry` returns for its band and call sign. A contact with no
// call sign has none.
pub spec fn Scoreboard.rival_of(self, contact: Contact) -> Entry? {
  @index.stations.rival_of(contact)
}

// Every zone is one of the contest's, and no two entries have the same id.
pub spec fn is_valid_log(zone_count: Zone, entries: [Entry]) -> Bool {
  has_distinct_ids(entries) and every entry in entries { entry.contact.zone <= zone_count }
}

// The reason that a refused entry is given. If both apply, it's the zone.
pub spec fn reason_for(zone_count: Zone, id: Int, contact: Contact) -> Refusal {
  if contact.zone > zone_count { :zone_outside_contest(contact.zone) } else { :id_in_use(id) }
}
