// What a scoreboard works out from its log ahead of time, so that no call has to search the log.
import ./band { Band, band_count }
import ./contact { Contact, Entry }
import ./dupes { counting, dupes_on, has_room_for, is_rival_of }
import ./ranking { outranks }
import ./stations { Stations }
import ./totals { Totals, max_contacts }

pub type Index {
  // The log that the other fields are in step with.
  pub readonly log: ProofOnly<List<Entry>>,
  pub readonly stations: Stations,
  // The totals of the contacts that count.
  pub readonly totals: Totals,
  // The number of entries on each band, including dupes.
  entry_counts: [Size; band_count],
}
  claim has_stations_of(@stations, @log)
  claim is_permutation(@totals.counted, counting(@log))
  claim every band: Band {
    @entry_counts[Int(band)] == @log.count(entry => entry.contact.band == band)
  }

pub fn Index.new() -> Index {
  claim result.log.is_empty()

  Index {
    log: proof_only([]),
    stations: Stations.new(),
    totals: Totals.new(),
    entry_counts: [0; band_count],
  }
}

// Adds an entry to its station, and to the totals unless it's a dupe. If it takes over, the one
// that counted leaves the totals. Here and in `count_out`, `after` is the log once that's done,
// which may be in any order.
pub fn Index.count_in(edit self, entry: Entry, after: ProofOnly<List<Entry>>) {
  proved require has_room_for(@log, entry), is_permutation(@log + [entry], after)
  proved require @log.size < max_contacts
  claim @log == after

  rival = @stations.rival_of(entry.contact)
  proof rival_is_found(@stations, @log, entry.contact)
  proof dupes.one_more_entry(@log, entry, rival)
  proof dupes.counting_ignores_order(@log + [entry], after)
  @entry_counts[Int(entry.contact.band)] += 1
  @stations.add(entry)
  proof stations_ignore_order(@stations, @log + [entry], after)
  @log = after
  if rival is some(other) {
    if outranks(other, entry) { return }
    @totals.remove(other.contact)
  }

  @totals.add(entry.contact)
}

// Takes an entry from its station, and from the totals if it counted. The station's next one then
// takes over.
pub fn Index.count_out(edit self, entry: Entry, after: ProofOnly<List<Entry>>) {
  proved require has_room_for(after, entry), is_permutation(after + [entry], @log)
  claim @log == after

  proof stations_ignore_order(@stations, @log, after + [entry])
  @log = after
  @entry_counts[Int(entry.contact.band)] -= 1
  @stations.remove(entry)
  rival = @stations.rival_of(entry.contact)
  proof rival_is_found(@stations, after, entry.contact)
  proof dupes.counted_after_removal(@totals.counted, old @log, entry, after, rival)
  if rival is some(other) and outranks(other, entry) { return }

  @totals.remove(entry.contact)
  if rival is some(next) { @totals.add(next.contact) }
}

pub fn Index.dupe_count(self, band: Band) -> Int {
  claim result == dupes_on(@log, band)

  proof dupes.entries_add_up(@log, band)
  @entry_counts[Int(band)] - @totals.lines[Int(band)].contacts
}

// The rest of this file is for the claims, and is never compiled.

// The stations have just the log's entries that have call signs.
pub spec fn has_stations_of(stations: Stations, log: [Entry]) -> Bool {
  every entry: Entry {
    stations.has(entry) == (entry.contact.call is not none and log.has(entry))
  }
}

pub proof fn rival_is_found(stations: Stations, log: [Entry], contact: Contact) {
  require has_stations_of(stations, log)
  claim is_rival_of(log, contact, stations.rival_of(contact))
}

proof fn stations_ignore_order(stations: Stations, a: [Entry], b: [Entry]) {
  require has_stations_of(stations, a), is_permutation(a, b)
  claim has_stations_of(stations, b)
}
