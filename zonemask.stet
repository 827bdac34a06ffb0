// Keeps the stations, zones and countries that have been worked on each band of a radio contest,
// and the score that they give: the points of the contacts that count, times their zones and
// countries.

pub module

must be proved
must not panic
must terminate

import u128 { U128 }
import ./band as bands { band_count }
import ./call_sign
import ./contact
import ./dupes {
  comes_first, counting, dupes_on, has_distinct_ids, has_room_for, is_dupe, is_rival_of, is_with,
  takes_over,
}
import ./scoring {
  band_multipliers, contacts_in, contacts_on, countries_worked, is_country_worked, is_worked,
  less_one, multipliers_of, points_of, points_on, score_of, zones_worked,
}
import ./mask as masks
import ./ranking { outranks }
import ./stations { Stations }
import ./totals { Totals, max_contacts }

pub type Band = bands.Band
pub type Zone = masks.Zone
pub type CallSign = call_sign.CallSign
pub type Call = contact.Call
pub type Country = contact.Country
pub type Contact = contact.Contact
pub type Entry = contact.Entry

// The numbers of zones in the two usual maps.
pub const cq_zones = 40
pub const itu_zones = 90

pub type Status = counts | dupe

// A band's line of the summary sheet. Only `dupes` includes the contacts that don't count.
pub data Summary { contacts: Int, dupes: Int, points: i128, zones: Int, countries: Int }

pub type Refusal = zone_outside_contest(Zone) | id_in_use(Int)

Refusal is Shown {
  fn text(self) -> Text {
    match self {
      :zone_outside_contest(zone) => "this contest has no zone {zone}"
      :id_in_use(id) => "the log already has an entry {id}"
    }
  }
}

pub type Scoreboard {
  // The contest's zones are numbered from 1 to this.
  pub readonly zone_count: Zone,
  // The log, by the caller's ids. The other fields are kept in step with it.
  contacts: Map<Int, Contact>,
  stations: Stations,
  // The totals of the contacts that count.
  totals: Totals,
  // The number of entries on each band, including dupes.
  entry_counts: [Size; band_count],
}
  claim every _, contact in @contacts { contact.zone <= @zone_count }
  claim is_index_of(@stations, @contacts)
  claim is_permutation(@totals.counted, counting(entries_in(@contacts)))
  claim every band: Band {
    @entry_counts[Int(band)] == contacts_on(@contacts.values(), band)
  }

// Starts an empty log, for a contest whose zones are numbered from 1 to zone_count.
pub fn Scoreboard.new(zone_count: Zone) -> Scoreboard {
  claim result.zone_count == zone_count and result.log().is_empty()

  Scoreboard {
    zone_count,
    contacts: Map(),
    stations: Stations.new(),
    totals: Totals.new(),
    entry_counts: [0; band_count],
  }
}

// Rebuilds a scoreboard from a saved log, whose entries may be in any order. It fails at the first
// entry that `add` would refuse, since skipping one would give a wrong score.
pub fn Scoreboard.replay(zone_count: Zone, entries: [Entry]) -> Scoreboard fails Refusal {
  claim succeeds == is_valid_log(zone_count, entries)
  claim if fails refusal {
    any at in 0..entries.size {
      is_valid_log(zone_count, entries[..at])
        and not is_valid_log(zone_count, entries[..at + 1])
        and refusal == reason_for(zone_count, entries[at].id, entries[at].contact)
    }
  }

  claim if succeeds { result.zone_count == zone_count and result.log() == entries }
  claim if succeeds {
    every entry in entries { result.get(entry.id) == entry.contact }
  }

  var board = Scoreboard.new(zone_count)
  board.contacts.reserve(entries.size)
  for at, entry in entries {
    invariant board.zone_count == zone_count and is_valid_log(zone_count, entries[..at])
    invariant board.log() == entries[..at]
    invariant every id: Int {
      board.get(id) is none or any done in entries[..at] { done.id == id }
    }

    board.add(entry.id, entry.contact)
  }

  board
}

// Returns the log, for saving and replaying. It's in the order that it was made, except that a
// removal moves the last entry into the gap.
pub fn Scoreboard.entries(self) -> List<Entry> {
  claim result == @log()
  claim is_valid_log(@zone_count, result)
  claim every entry in result { @get(entry.id) == entry.contact }

  @contacts.map((id, contact) => Entry { id, contact })
}

// Logs a contact under an id of the caller's choice, such as its serial number. If it's earlier
// than the one that counts for its station, it takes over.
pub fn Scoreboard.add(edit self, id: Int, contact: Contact) fails Refusal {
  claim fails == (contact.zone > @zone_count or (old self).get(id) is not none)
  claim if fails refusal { refusal == reason_for(@zone_count, id, contact) }
  claim if fails { identical(self, old self) }
  claim if succeeds { @log() == (old self).log() + [Entry { id, contact }] }
  claim if succeeds { @get(id) == contact }
  claim every other: Int { other == id or @get(other) == (old self).get(other) }
  claim @zone_count == old @zone_count

  @check_zone(contact.zone)
  if @contacts.has(id) { fail :id_in_use(id) }

  entry = Entry { id, contact }
  spec log = @log()
  proof log_matches_map(@contacts)
  proof index_matches_log(@stations, @contacts)
  @contacts[id] = contact
  prove entries_in(@contacts) == log + [entry]
  @entry_counts[Int(contact.band)] += 1
  count_in(edit @stations, edit @totals, entry, proof_only(log))
}

// Takes a deleted or busted entry out of the log, and returns its contact. If the log has no such
// entry, as when it's been removed already, this returns none and changes nothing. If the entry
// counted, its station's next one takes over.
pub fn Scoreboard.remove(edit self, id: Int) -> Contact? {
  claim result == (old self).get(id) and @get(id) is none
  claim if result is some(contact) {
    is_permutation(@log() + [Entry { id, contact }], (old self).log())
  } else {
    identical(self, old self)
  }

  claim every other: Int { other == id or @get(other) == (old self).get(other) }
  claim @zone_count == old @zone_count

  // The last entry moves into the gap, and the others keep their places.
  spec before = (old self).ids()

  claim @ids().size == before.size - Int(result is not none)
  claim every at in 0..@ids().size {
    @ids()[at] == if before[at] == id { before[before.size - 1] } else { before[at] }
  }

  // The contact's own bit is cleared if it was the last that counted in its zone, and a dupe that
  // takes over sets its own. No other bit changes.
  claim if result is some(removed) {
    every band: Band {
      every zone: Zone {
        is_worked(@counted(), band, zone)
          == if is_dupe((old self).log(), Entry { id, contact: removed }) or band != removed.band {
            is_worked((old self).counted(), band, zone)
          } else if @rival_of(removed) is some(next) and next.contact.zone == zone {
            true
          } else if zone == removed.zone {
            contacts_in((old self).counted(), band, zone) > 1
          } else {
            is_worked((old self).counted(), band, zone)
          }
      }
    }
  }

  contact = try @contacts.swap_remove(id)
  prove is_permutation(@contacts.values() + [contact], (old self).logged())
  prove every at in 0..@contacts.size {
    @contacts.keys()[at] == if before[at] == id { before[before.size - 1] } else { before[at] }
  }

  entry = Entry { id, contact }
  spec log = entries_in(@contacts)
  prove is_permutation(log + [entry], (old self).log())
  proof log_matches_map(@contacts)
  proof index_matches_log(@stations, old @contacts)
  proof step_ignores_order(@stations, @totals, (old self).log(), log + [entry])
  @entry_counts[Int(contact.band)] -= 1
  count_out(edit @stations, edit @totals, entry, proof_only(log))
  spec rival = @stations.rival_of(contact)
  proof rival_is_found(@stations, @contacts, contact)
  proof dupes.one_less_entry((old self).log(), entry, log, rival)
  proof dupes.rival_is_worked(log, contact, rival)
  contact
}

// Replaces an entry's contact with what it should have been, and returns the contact as it was. The
// entry keeps its id and its place in the log. If the log has no such entry, this returns none and
// changes nothing. Other entries may take over or become dupes, at the old station and the new.
//
// Whatever `contact` leaves out is erased. To change one thing and keep the rest, start from what
// `get` returns, as in `Contact { ..logged, zone: 15 }`.
pub fn Scoreboard.correct(edit self, id: Int, contact: Contact) -> Contact? fails Refusal {
  claim fails == (contact.zone > @zone_count)
  claim if fails refusal { refusal == :zone_outside_contest(contact.zone) }
  claim if succeeds { result == (old self).get(id) }
  claim if fails or (old self).get(id) is none {
    identical(self, old self)
  } else {
    @get(id) == contact
  }

  // No other entry's contact changes, and no entry moves.
  claim every other: Int { other == id or @get(other) == (old self).get(other) }
  claim @ids() == (old self).ids()
  claim @zone_count == old @zone_count

  @check_zone(contact.zone)
  previous = try @get(id)
  spec at = @contacts.position(id) else 0
  spec log = @log()
  spec rest = log.without(at)
  proof log_matches_map(@contacts)
  proof index_matches_log(@stations, @contacts)
  prove log[at] == Entry { id, contact: previous }
  proof dupes.one_entry_apart(log, at)
  proof step_ignores_order(@stations, @totals, log, rest + [Entry { id, contact: previous }])
  @contacts[id] = contact
  prove entries_in(@contacts) == log.with_item_at(at, Entry { id, contact })
  prove entries_in(@contacts).without(at) == rest
  proof log_matches_map(@contacts)
  proof dupes.one_entry_apart(entries_in(@contacts), at)
  @entry_counts[Int(previous.band)] -= 1
  @entry_counts[Int(contact.band)] += 1
  count_out(edit @stations, edit @totals, Entry { id, contact: previous }, proof_only(rest))
  count_in(edit @stations, edit @totals, Entry { id, contact }, proof_only(rest))
  proof step_ignores_order(
    @stations,
    @totals,
    rest + [Entry { id, contact }],
    entries_in(@contacts),
  )
  proof index_matches_log(@stations, @contacts)
  previous
}

// Returns the contact that's logged under an id.
pub fn Scoreboard.get(self, id: Int) -> Contact? { @contacts.get(id) }

// Says whether an entry counts or is a dupe, or returns none if the log has no such entry.
pub fn Scoreboard.status(self, id: Int) -> Status? {
  claim (result is none) == (@get(id) is none)
  claim if @get(id) is some(contact) { (result == :dupe) == is_dupe(@log(), Entry { id, contact }) }

  contact = try @get(id)
  proof rival_is_found(@stations, @contacts, contact)
  proof log_matches_map(@contacts)
  if @stations.rival_of(contact) is some(rival) and rival.id != id { :dupe } else { :counts }
}

// Returns the entry that counts for a call sign on a band, or none if it hasn't been worked there.
pub fn Scoreboard.counting_entry(self, band: Band, sign: CallSign) -> Entry? {
  claim (result is not none) == any entry in @log() { is_with(entry.contact, band, sign) }
  claim if result is some(entry) {
    @get(entry.id) == entry.contact
      and is_with(entry.contact, band, sign)
      and not is_dupe(@log(), entry)
  }

  proof log_matches_map(@contacts)
  @stations.counting_entry(band, sign)
}

pub fn Scoreboard.has_worked(self, band: Band, zone: Zone) -> Bool {
  claim result == is_worked(@counted(), band, zone)

  proof scoring.scoring_ignores_order(@totals.counted, @counted())
  @totals.mask(band).has(zone)
}

pub fn Scoreboard.has_worked_country(self, band: Band, country: Country) -> Bool {
  claim result == is_country_worked(@counted(), band, country)

  @totals.country_tally(band, country) > 0
}

// Returns a band's worked zones, in which zone n is bit n - 1, counting from the lowest.
pub fn Scoreboard.mask(self, band: Band) -> U128 {
  claim every k in 0..64 {
    has_bit(result.low, k) == is_worked(@counted(), band, k + 1)
      and has_bit(result.high, k) == is_worked(@counted(), band, k + 65)
  }

  @totals.mask(band).bits
}

// Lists the contest's zones that haven't been worked on a band, lowest first.
pub fn Scoreboard.needed(self, band: Band) -> List<Zone> {
  claim every zone: Zone {
    result.has(zone) == (zone <= @zone_count and not is_worked(@counted(), band, zone))
  }

  claim every i in 1..result.size { result[i - 1] < result[i] }

  @totals.mask(band).missing_up_to(@zone_count)
}

// Returns the number of zones and countries that have been worked on a band.
pub fn Scoreboard.multipliers_on(self, band: Band) -> Int {
  claim result == band_multipliers(@counted(), band)

  proof scoring.scoring_ignores_order(@totals.counted, @counted())
  @totals.mask(band).count() + @totals.lines[Int(band)].countries
}

pub fn Scoreboard.summary(self, band: Band) -> Summary {
  claim result.contacts == contacts_on(@counted(), band)
  claim result.dupes == dupes_on(@log(), band)
  claim result.points == points_on(@counted(), band)
  claim result.zones == zones_worked(@counted(), band)
  claim result.countries == countries_worked(@counted(), band)

  proof scoring.scoring_ignores_order(@totals.counted, @counted())
  proof dupes.entries_add_up(@log(), band)
  prove @log().map(entry => entry.contact) == @logged()
  line = @totals.lines[Int(band)]
  Summary {
    contacts: line.contacts,
    dupes: @entry_counts[Int(band)] - line.contacts,
    points: line.points,
    zones: @totals.mask(band).count(),
    countries: line.countries,
  }
}

// Returns the number of zones and countries that have been worked, added up over all bands.
pub fn Scoreboard.multipliers(self) -> Int {
  claim result == multipliers_of(@counted())

  proof scoring.scoring_ignores_order(@totals.counted, @counted())
  @totals.multipliers()
}

// Returns the points of the contacts that count. This and the score are i128s, which no log can
// overflow.
pub fn Scoreboard.points(self) -> i128 {
  claim result == points_of(@counted())

  @totals.points
}

pub fn Scoreboard.score(self) -> i128 {
  claim result == score_of(@counted())

  proof scoring.scoring_ignores_order(@totals.counted, @counted())
  @totals.score()
}

// Returns exactly what logging a contact now would add to the score, without logging it. That's 0
// for a dupe, and may be less for a contact that takes over.
pub fn Scoreboard.quote(self, contact: Contact) -> i128 fails Refusal {
  claim fails == (contact.zone > @zone_count)
  claim if fails refusal { refusal == :zone_outside_contest(contact.zone) }

  // It doesn't matter which id the contact is then given.
  claim if succeeds {
    every id: Int {
      if @get(id) is none {
        result == score_of(counting(@log() + [Entry { id, contact }])) - score_of(@counted())
          and (result >= 0 or takes_over(@log(), Entry { id, contact }))
      }
    }
  }

  claim never allocates

  @check_zone(contact.zone)
  proof rival_is_found(@stations, @contacts, contact)
  proof log_matches_map(@contacts)
  prove every id: Int {
    if @get(id) is none {
      quote_is_right(@totals.counted, @log(), Entry { id, contact }, @stations.rival_of(contact))
    }
  } by {
    quote_by_case(@totals.counted, @log(), Entry { id, contact }, @stations.rival_of(contact))
  }

  rival = @stations.rival_of(contact) else return @totals.quote(contact)

  // If only their ids could part them, the two contacts are equal, so it's 0 whichever counts.
  if not outranks(Entry { id: rival.id, contact }, rival) { return 0 }
  @totals.quote_swap(rival.contact, contact)
}

fn Scoreboard.check_zone(self, zone: Zone) fails Refusal {
  if zone > @zone_count { fail :zone_outside_contest(zone) }
}

// Adds an entry to its station, and to the totals unless it's a dupe. If it takes over, the one
// that counted leaves the totals. Here and in `count_out`, `rest` is the log without the entry.
fn count_in(
  edit stations: Stations,
  edit totals: Totals,
  entry: Entry,
  rest: ProofOnly<List<Entry>>,
) {
  proved require is_in_step(stations, totals, rest), has_room_for(rest, entry)
  proved require rest.size < max_contacts
  claim is_in_step(stations, totals, rest + [entry])

  rival = stations.rival_of(entry.contact)
  proof rival_is_in_log(stations, rest, entry.contact)
  proof dupes.one_more_entry(rest, entry, rival)
  stations.add(entry)
  if rival is some(other) {
    if outranks(other, entry) { return }
    totals.remove(other.contact)
  }

  totals.add(entry.contact)
}

// Takes an entry from its station, and from the totals if it counted. The station's next one then
// takes over.
fn count_out(
  edit stations: Stations,
  edit totals: Totals,
  entry: Entry,
  rest: ProofOnly<List<Entry>>,
) {
  proved require is_in_step(stations, totals, rest + [entry]), has_room_for(rest, entry)
  proved require rest.size < max_contacts
  claim is_in_step(stations, totals, rest)

  stations.remove(entry)
  rival = stations.rival_of(entry.contact)
  proof rival_is_in_log(stations, rest, entry.contact)
  proof dupes.counted_after_removal(totals.counted, rest + [entry], entry, rest, rival)
  if rival is some(other) and outranks(other, entry) { return }

  totals.remove(entry.contact)
  if rival is some(next) { totals.add(next.contact) }
}

spec fn entries_in(contacts: Map<Int, Contact>) -> List<Entry> {
  contacts.entry_list().map(each => Entry { id: each.key, contact: each.value })
}

// The entries that are in the log. The claims are written in terms of this and the next three.
pub spec fn Scoreboard.log(self) -> List<Entry> { entries_in(@contacts) }

// The contacts that count.
pub spec fn Scoreboard.counted(self) -> List<Contact> { counting(@log()) }

// All of the contacts, including the dupes.
pub spec fn Scoreboard.logged(self) -> List<Contact> { @contacts.values() }

// The ids of those contacts, in the same order.
pub spec fn Scoreboard.ids(self) -> List<Int> { @contacts.keys() }

// A contact's rival is what `counting_entry` returns for its band and call sign. A contact with no
// call sign has none.
pub spec fn Scoreboard.rival_of(self, contact: Contact) -> Entry? { @stations.rival_of(contact) }

// Every zone is one of the contest's, and no two entries have the same id.
pub spec fn is_valid_log(zone_count: Zone, entries: [Entry]) -> Bool {
  has_distinct_ids(entries) and every entry in entries { entry.contact.zone <= zone_count }
}

// The reason that a refused entry is given. If both apply, it's the zone.
pub spec fn reason_for(zone_count: Zone, id: Int, contact: Contact) -> Refusal {
  if contact.zone > zone_count { :zone_outside_contest(contact.zone) } else { :id_in_use(id) }
}

// The stations have just the log's entries that have call signs.
spec fn is_index_of(stations: Stations, contacts: Map<Int, Contact>) -> Bool {
  every entry: Entry {
    stations.has(entry)
      == (entry.contact.call is not none and contacts.get(entry.id) == entry.contact)
  }
}

// The same, of a list. Halfway through a correction, the stations match no map that the code has.
spec fn is_index_of_log(stations: Stations, log: [Entry]) -> Bool {
  every entry: Entry {
    stations.has(entry) == (entry.contact.call is not none and log.has(entry))
  }
}

spec fn is_in_step(stations: Stations, totals: Totals, log: [Entry]) -> Bool {
  is_index_of_log(stations, log) and is_permutation(totals.counted, counting(log))
}

proof fn index_matches_log(stations: Stations, contacts: Map<Int, Contact>) {
  claim is_index_of(stations, contacts) == is_index_of_log(stations, entries_in(contacts))
}

proof fn step_ignores_order(stations: Stations, totals: Totals, a: [Entry], b: [Entry]) {
  require is_in_step(stations, totals, a), is_permutation(a, b)
  claim is_in_step(stations, totals, b)

  dupes.counting_ignores_order(a, b)
}

proof fn rival_is_in_log(stations: Stations, log: [Entry], contact: Contact) {
  require is_index_of_log(stations, log)
  claim is_rival_of(log, contact, stations.rival_of(contact))
}

proof fn log_matches_map(contacts: Map<Int, Contact>) {
  claim has_distinct_ids(entries_in(contacts))
  claim every entry in entries_in(contacts) { contacts.get(entry.id) == entry.contact }
  claim every id, contact in contacts { entries_in(contacts).has(Entry { id, contact }) }
}

proof fn rival_is_found(stations: Stations, contacts: Map<Int, Contact>, contact: Contact) {
  require is_index_of(stations, contacts)
  claim is_rival_of(entries_in(contacts), contact, stations.rival_of(contact))
}

// What logging an entry would score, in each of the cases that `quote` tells apart.
spec fn quote_is_right(counted: [Contact], log: [Entry], entry: Entry, rival: Entry?) -> Bool {
  before = score_of(counting(log))
  after = score_of(counting(log + [entry]))
  score_of(counted) == before
    and if rival is some(first) {
      if comes_first(first, entry) {
        after == before
      } else {
        takes_over(log, entry)
          and after == score_of(less_one(counted, first.contact) + [entry.contact])
          and (first.contact != entry.contact or after == before)
      }
    } else {
      after == score_of(counted + [entry.contact])
    }
}

proof fn quote_by_case(counted: [Contact], log: [Entry], entry: Entry, rival: Entry?) {
  require has_room_for(log, entry), is_rival_of(log, entry.contact, rival)
  require is_permutation(counted, counting(log))
  claim quote_is_right(counted, log, entry, rival)

  dupes.one_more_entry(log, entry, rival)
  scoring.scoring_ignores_order(counted, counting(log))
  if rival is some(first) {
    if not comes_first(first, entry) {
      rest = less_one(counted, first.contact)
      scoring.scoring_ignores_order(rest + [first.contact], counted)
      scoring.scoring_ignores_order(rest + [entry.contact], counting(log + [entry]))
    }
  } else {
    scoring.scoring_ignores_order(counted + [entry.contact], counting(log + [entry]))
  }
}
