// The scoring rules, which say what the contacts that count are worth. The claims refer to them.
// They know nothing of masks or running totals, and are never compiled.
part lemmas/scoring

import ./band { Band, band_count }
import ./contact { Contact, max_country }
import ./mask { all_zones, max_zones }

pub spec fn contacts_in(contacts: [Contact], band: Band, zone: Int) -> Int {
  contacts.count(contact => contact.band == band and contact.zone == zone)
}

pub spec fn is_worked(contacts: [Contact], band: Band, zone: Int) -> Bool {
  contacts_in(contacts, band, zone) > 0
}

pub spec fn zones_worked(contacts: [Contact], band: Band) -> Int {
  all_zones().count(zone => is_worked(contacts, band, zone))
}

pub spec fn contacts_with(contacts: [Contact], band: Band, country: Int) -> Int {
  contacts.count(
    contact => contact.band == band and contact.country is some(own) and own == country
  )
}

pub spec fn is_country_worked(contacts: [Contact], band: Band, country: Int) -> Bool {
  contacts_with(contacts, band, country) > 0
}

spec fn all_countries() -> List<Int> { range_list(1, max_country + 1) }

pub spec fn countries_worked(contacts: [Contact], band: Band) -> Int {
  opaque

  claim 0 <= result <= max_country

  all_countries().count(country => is_country_worked(contacts, band, country))
}

pub spec fn band_multipliers(contacts: [Contact], band: Band) -> Int {
  zones_worked(contacts, band) + countries_worked(contacts, band)
}

pub spec fn multipliers_of(contacts: [Contact]) -> Int {
  opaque

  claim 0 <= result <= band_count * (max_zones + max_country)

  Band.all.sum(band => band_multipliers(contacts, band))
}

pub spec fn points_of(contacts: [Contact]) -> Int {
  claim 0 <= result <= contacts.size * 0xffff_ffff

  contacts.sum(contact => contact.points)
}

pub spec fn contacts_on(contacts: [Contact], band: Band) -> Int {
  contacts.count(contact => contact.band == band)
}

pub spec fn points_on(contacts: [Contact], band: Band) -> Int {
  claim 0 <= result <= contacts.size * 0xffff_ffff

  contacts.sum(contact => if contact.band == band { Int(contact.points) } else { 0 })
}

pub spec fn score_of(contacts: [Contact]) -> Int { points_of(contacts) * multipliers_of(contacts) }

pub spec fn less_one(contacts: [Contact], contact: Contact) -> List<Contact> {
  opaque

  claim if contacts.has(contact) { is_permutation(result + [contact], contacts) }

  at = contacts.find(contact) else return contacts
  contacts.without(at)
}

pub spec fn has_new_zone(contacts: [Contact], contact: Contact) -> Bool {
  not is_worked(contacts, contact.band, contact.zone)
}

pub spec fn has_new_country(contacts: [Contact], contact: Contact) -> Bool {
  contact.country is some(country) and not is_country_worked(contacts, contact.band, country)
}
