// A contact, and what a list of contacts scores.
import ./band { Band }
import ./mask { Zone, all_zones }

// Each contest has its own table of points, so the caller works them out.
pub data Contact { band: Band, zone: Zone, points: u32 }

// These are the scoring rules that the claims refer to. They know nothing of masks or running
// totals, and are never compiled.

pub spec fn contacts_in(contacts: [Contact], band: Band, zone: Int) -> Int {
  contacts.count(contact => contact.band == band and contact.zone == zone)
}

pub spec fn is_worked(contacts: [Contact], band: Band, zone: Int) -> Bool {
  contacts_in(contacts, band, zone) > 0
}

pub spec fn zones_worked(contacts: [Contact], band: Band) -> Int {
  all_zones().count(zone => is_worked(contacts, band, zone))
}

pub spec fn multipliers_of(contacts: [Contact]) -> Int {
  Band.all.sum(band => zones_worked(contacts, band))
}

pub spec fn points_of(contacts: [Contact]) -> Int { contacts.sum(contact => contact.points) }

pub spec fn score_of(contacts: [Contact]) -> Int { points_of(contacts) * multipliers_of(contacts) }

// A contact adds one multiplier if its zone is new on its band, and otherwise none.
pub proof fn one_more_contact(contacts: [Contact], contact: Contact) {
  claim multipliers_of(contacts + [contact])
    == multipliers_of(contacts) + Int(not is_worked(contacts, contact.band, contact.zone))

  prove every band: Band {
    zones_worked(contacts + [contact], band)
      == zones_worked(contacts, band)
        + Int(band == contact.band and not is_worked(contacts, band, contact.zone))
  } by {
    one_more_on_band(contacts, contact, band)
  }

  sum_differs_at(
    Band.all,
    Int(contact.band),
    band => zones_worked(contacts + [contact], band),
    band => zones_worked(contacts, band),
  )
}

proof fn one_more_on_band(contacts: [Contact], contact: Contact, band: Band) {
  claim zones_worked(contacts + [contact], band)
    == zones_worked(contacts, band)
      + Int(band == contact.band and not is_worked(contacts, band, contact.zone))

  count_differs_at(
    all_zones(),
    contact.zone - 1,
    zone => is_worked(contacts + [contact], band, zone),
    zone => is_worked(contacts, band, zone),
  )
}

pub proof fn scoring_ignores_order(a: [Contact], b: [Contact]) {
  require is_permutation(a, b)
  claim every band: Band {
    every zone: Int { is_worked(a, band, zone) == is_worked(b, band, zone) }
  }

  claim score_of(a) == score_of(b)

  prove every band: Band {
    every zone: Int { contacts_in(a, band, zone) == contacts_in(b, band, zone) }
  }

  prove every band: Band { zones_worked(a, band) == zones_worked(b, band) }
  prove multipliers_of(a) == multipliers_of(b)
}
