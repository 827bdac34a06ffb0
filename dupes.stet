// The dupe rule, which says which of a log's entries count. The claims refer to it, and it's never
// compiled. The code that follows it is in ranking.stet.
part lemmas/dupes

import ./band { Band }
import ./call_sign { CallSign }
import ./contact { Contact, Entry }
import ./scoring { contacts_in, contacts_on, is_worked, less_one }

pub spec fn is_with(contact: Contact, band: Band, sign: CallSign) -> Bool {
  contact.band == band and contact.call is some(call) and call.sign == sign
}

// Both have the same call sign, and are on the same band.
pub spec fn are_same_station(a: Contact, b: Contact) -> Bool {
  b.call is some(call) and is_with(a, b.band, call.sign)
}

// The order in which one station's entries count. It's only asked of entries with call signs.
pub spec fn comes_first(a: Entry, b: Entry) -> Bool {
  (x, y) = (a.contact, b.contact)
  (x_time, y_time) = (x.call?.time else 0, y.call?.time else 0)
  if x_time != y_time { return x_time < y_time }
  if x.points != y.points { return x.points > y.points }
  if x.zone != y.zone { return x.zone < y.zone }
  if x.country != y.country {
    return y.country is some(higher) and (x.country is not some(lower) or lower < higher)
  }

  a.id < b.id
}

pub spec fn is_dupe(log: [Entry], entry: Entry) -> Bool {
  opaque
  any other in log {
    are_same_station(other.contact, entry.contact) and comes_first(other, entry)
  }
}

// The contacts that count. The rules in scoring.stet are applied to these alone.
pub spec fn counting(log: [Entry]) -> List<Contact> {
  opaque

  claim result.size <= log.size

  log.filter(entry => not is_dupe(log, entry)).map(entry => entry.contact)
}

pub spec fn dupes_on(log: [Entry], band: Band) -> Int {
  log.count(entry => entry.contact.band == band and is_dupe(log, entry))
}

// Logging this entry would turn one that counts into a dupe.
pub spec fn takes_over(log: [Entry], entry: Entry) -> Bool {
  not is_dupe(log, entry) and any other in log { are_same_station(other.contact, entry.contact) }
}

// A contact's *rival* is the entry that counts for its station on its band, or none if the log has
// no such entry. So an entry that counts is its own contact's rival, if it has a call sign.
pub spec fn is_rival_of(log: [Entry], contact: Contact, rival: Entry?) -> Bool {
  opaque

  claim if result and rival is some(first) { first.contact.band == contact.band }

  if rival is some(first) {
    log.has(first) and are_same_station(first.contact, contact) and not is_dupe(log, first)
  } else {
    every other in log { not are_same_station(other.contact, contact) }
  }
}

pub spec fn has_distinct_ids(log: [Entry]) -> Bool {
  opaque
  every i in 0..log.size {
    every j in 0..i { log[i].id != log[j].id }
  }
}

// The log's ids are distinct, and would still be with this entry in it.
pub spec fn has_room_for(log: [Entry], entry: Entry) -> Bool {
  has_distinct_ids(log) and every other in log { other.id != entry.id }
}
