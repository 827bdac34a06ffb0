// The entries that have call signs, by band and station.
import ./band { Band }
import ./call_sign { CallSign }
import ./contact { Contact, Entry }
import ./dupes { comes_first, is_with }
import ./ranking { Ranking }

pub type Stations { rankings: Map<(Band, CallSign), Ranking> }
  claim every station, ranking in @rankings {
    every entry: Entry {
      if ranking.has(entry) { is_with(entry.contact, station.0, station.1) }
    }
  }

pub fn Stations.new() -> Stations {
  claim every entry: Entry { not result.has(entry) }

  Stations { rankings: Map() }
}

// Returns the entry that counts for a call sign on a band.
pub fn Stations.counting_entry(self, band: Band, sign: CallSign) -> Entry? {
  claim if result is some(first) { @has(first) and is_with(first.contact, band, sign) }
  claim every entry: Entry {
    if @has(entry) and is_with(entry.contact, band, sign) {
      result is some(first) and not comes_first(entry, first)
    }
  }

  (try @rankings.get((band, sign))).first
}

// Returns a contact's rival, which is the `counting_entry` for its own band and call sign.
pub fn Stations.rival_of(self, contact: Contact) -> Entry? {
  @counting_entry(contact.band, (try contact.call).sign)
}

// This and `remove` ignore an entry with no call sign.
pub fn Stations.add(edit self, entry: Entry) {
  proved require not @has(entry)
  claim every other: Entry {
    @has(other) == ((other == entry and entry.contact.call is not none) or (old self).has(other))
  }

  call = entry.contact.call else return
  @rankings.get_or_insert((entry.contact.band, call.sign), Ranking.new()).add(entry)
}

pub fn Stations.remove(edit self, entry: Entry) {
  proved require entry.contact.call is none or @has(entry)
  claim every other: Entry { @has(other) == (other != entry and (old self).has(other)) }

  call = entry.contact.call else return
  station = (entry.contact.band, call.sign)
  edit ranking = @rankings[station]
  ranking.remove(entry)
  if ranking.first is none { @rankings.swap_remove(station) }
}

pub spec fn Stations.has(self, entry: Entry) -> Bool {
  entry.contact.call is some(call)
    and @rankings.get((entry.contact.band, call.sign)) is some(ranking)
    and ranking.has(entry)
}
