// A contact, and what a list of contacts scores.
import ./band { Band }
import ./mask { Zone, all_zones }

// Each contest has its own table of points, so the caller works them out.
pub data Contact { band: Band, zone: Zone, points: u32 }

// These are the scoring rules that the claims refer to. They know nothing of masks or running
// totals, and are never compiled.

pub spec fn contacts_in(contacts: [Contact], band: Band, zone: Int) -> Int {
  contacts.count(contact => contact.band == band and contact.zone == zone)
}

pub spec fn is_worked(contacts: [Contact], band: Band, zone: Int) -> Bool {
  contacts_in(contacts, band, zone) > 0
}

pub spec fn zones_worked(contacts: [Contact], band: Band) -> Int {
  all_zones().count(zone => is_worked(contacts, band, zone))
}

pub spec fn multipliers_of(contacts: [Contact]) -> Int {
  Band.all.sum(band => zones_worked(contacts, band))
}

pub spec fn points_of(contacts: [Contact]) -> Int { contacts.sum(contact => contact.points) }

pub spec fn score_of(contacts: [Contact]) -> Int { points_of(contacts) * multipliers_of(contacts) }
