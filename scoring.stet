// The scoring rules that the claims refer to. They know nothing of masks or running totals, and are
// never compiled.
import ./band { Band, band_count }
import ./call_sign { CallSign }
import ./contact { Contact, Entry, max_country }
import ./mask { all_zones, max_zones }

pub spec fn is_with(contact: Contact, band: Band, sign: CallSign) -> Bool {
  contact.band == band and contact.call is some(call) and call.sign == sign
}

// Both have the same call sign, and are on the same band.
pub spec fn are_rivals(a: Contact, b: Contact) -> Bool {
  b.call is some(call) and is_with(a, b.band, call.sign)
}

// The order in which one station's entries count. It's only asked of entries with call signs.
pub spec fn comes_first(a: Entry, b: Entry) -> Bool {
  (x, y) = (a.contact, b.contact)
  (x_time, y_time) = (x.call?.time else 0, y.call?.time else 0)
  if x_time != y_time { return x_time < y_time }
  if x.points != y.points { return x.points > y.points }
  if x.zone != y.zone { return x.zone < y.zone }
  if x.country != y.country {
    return y.country is some(higher) and (x.country is not some(lower) or lower < higher)
  }

  a.id < b.id
}

pub spec fn is_dupe(log: [Entry], entry: Entry) -> Bool {
  opaque
  any other in log {
    are_rivals(other.contact, entry.contact) and comes_first(other, entry)
  }
}

// The contacts that count. The rules below are applied to these alone.
pub spec fn counting(log: [Entry]) -> List<Contact> {
  opaque

  claim result.size <= log.size

  log.filter(entry => not is_dupe(log, entry)).map(entry => entry.contact)
}

pub spec fn dupes_on(log: [Entry], band: Band) -> Int {
  log.count(entry => entry.contact.band == band and is_dupe(log, entry))
}

// Logging this entry would turn one that counts into a dupe.
pub spec fn takes_over(log: [Entry], entry: Entry) -> Bool {
  not is_dupe(log, entry) and any other in log { are_rivals(other.contact, entry.contact) }
}

pub spec fn contacts_in(contacts: [Contact], band: Band, zone: Int) -> Int {
  contacts.count(contact => contact.band == band and contact.zone == zone)
}

pub spec fn is_worked(contacts: [Contact], band: Band, zone: Int) -> Bool {
  contacts_in(contacts, band, zone) > 0
}

pub spec fn zones_worked(contacts: [Contact], band: Band) -> Int {
  all_zones().count(zone => is_worked(contacts, band, zone))
}

pub spec fn contacts_with(contacts: [Contact], band: Band, country: Int) -> Int {
  contacts.count(
    contact => contact.band == band and contact.country is some(own) and own == country
  )
}

pub spec fn is_country_worked(contacts: [Contact], band: Band, country: Int) -> Bool {
  contacts_with(contacts, band, country) > 0
}

spec fn all_countries() -> List<Int> { range_list(1, max_country + 1) }

pub spec fn countries_worked(contacts: [Contact], band: Band) -> Int {
  opaque

  claim 0 <= result <= max_country

  all_countries().count(country => is_country_worked(contacts, band, country))
}

pub spec fn band_multipliers(contacts: [Contact], band: Band) -> Int {
  zones_worked(contacts, band) + countries_worked(contacts, band)
}

pub spec fn multipliers_of(contacts: [Contact]) -> Int {
  opaque

  claim 0 <= result <= band_count * (max_zones + max_country)

  Band.all.sum(band => band_multipliers(contacts, band))
}

pub spec fn points_of(contacts: [Contact]) -> Int {
  claim 0 <= result <= contacts.size * 0xffff_ffff

  contacts.sum(contact => contact.points)
}

pub spec fn contacts_on(contacts: [Contact], band: Band) -> Int {
  contacts.count(contact => contact.band == band)
}

pub spec fn points_on(contacts: [Contact], band: Band) -> Int {
  claim 0 <= result <= contacts.size * 0xffff_ffff

  contacts.sum(contact => if contact.band == band { Int(contact.points) } else { 0 })
}

pub spec fn score_of(contacts: [Contact]) -> Int { points_of(contacts) * multipliers_of(contacts) }

pub spec fn less_one(contacts: [Contact], contact: Contact) -> List<Contact> {
  opaque

  claim if contacts.has(contact) { is_permutation(result + [contact], contacts) }

  at = contacts.find(contact) else return contacts
  contacts.without(at)
}

pub spec fn has_new_zone(contacts: [Contact], contact: Contact) -> Bool {
  not is_worked(contacts, contact.band, contact.zone)
}

pub spec fn has_new_country(contacts: [Contact], contact: Contact) -> Bool {
  contact.country is some(country) and not is_country_worked(contacts, contact.band, country)
}

// A contact adds one multiplier if its zone is new on its band, and one if its country is.
pub proof fn one_more_contact(contacts: [Contact], contact: Contact) {
  spec gain = Int(has_new_zone(contacts, contact)) + Int(has_new_country(contacts, contact))

  claim multipliers_of(contacts + [contact]) == multipliers_of(contacts) + gain
  claim every band: Band {
    countries_worked(contacts + [contact], band)
      == countries_worked(contacts, band)
        + Int(band == contact.band and has_new_country(contacts, contact))
  } by {
    one_more_on_band(contacts, contact, band)
  }

  prove every band: Band {
    band_multipliers(contacts + [contact], band)
      == band_multipliers(contacts, band) + if band == contact.band { gain } else { 0 }
  } by {
    one_more_on_band(contacts, contact, band)
  }

  sum_differs_at(
    Band.all,
    Int(contact.band),
    band => band_multipliers(contacts + [contact], band),
    band => band_multipliers(contacts, band),
  )
}

proof fn one_more_on_band(contacts: [Contact], contact: Contact, band: Band) {
  claim zones_worked(contacts + [contact], band)
    == zones_worked(contacts, band) + Int(band == contact.band and has_new_zone(contacts, contact))

  claim countries_worked(contacts + [contact], band)
    == countries_worked(contacts, band)
      + Int(band == contact.band and has_new_country(contacts, contact))

  count_differs_at(
    all_zones(),
    contact.zone - 1,
    zone => is_worked(contacts + [contact], band, zone),
    zone => is_worked(contacts, band, zone),
  )

  count_differs_at(
    all_countries(),
    (contact.country else 1) - 1,
    country => is_country_worked(contacts + [contact], band, country),
    country => is_country_worked(contacts, band, country),
  )
}

pub proof fn scoring_ignores_order(a: [Contact], b: [Contact]) {
  require is_permutation(a, b)
  claim every band: Band {
    every zone: Int { contacts_in(a, band, zone) == contacts_in(b, band, zone) }
  }

  claim every band: Band {
    every country: Int {
      contacts_with(a, band, country) == contacts_with(b, band, country)
    }
  }

  claim every band: Band { zones_worked(a, band) == zones_worked(b, band) }
  claim every band: Band { countries_worked(a, band) == countries_worked(b, band) }
  claim every band: Band {
    contacts_on(a, band) == contacts_on(b, band) and points_on(a, band) == points_on(b, band)
  }

  claim points_of(a) == points_of(b) and multipliers_of(a) == multipliers_of(b)
  claim score_of(a) == score_of(b)

  prove every band: Band {
    every zone: Int { contacts_in(a, band, zone) == contacts_in(b, band, zone) }
  }

  prove every band: Band {
    every country: Int {
      contacts_with(a, band, country) == contacts_with(b, band, country)
    }
  }

  prove every band: Band { zones_worked(a, band) == zones_worked(b, band) }
  prove every band: Band { countries_worked(a, band) == countries_worked(b, band) }

  sum_same(Band.all, band => band_multipliers(a, band), band => band_multipliers(b, band))
}
