part of scoring

// Lemmas about how the score changes with the contacts that count.

// A contact adds one multiplier if its zone is new on its band, and one if its country is.
pub proof fn one_more_contact(contacts: [Contact], contact: Contact) {
  spec gain = Int(has_new_zone(contacts, contact)) + Int(has_new_country(contacts, contact))

  claim multipliers_of(contacts + [contact]) == multipliers_of(contacts) + gain
  claim every band: Band {
    countries_worked(contacts + [contact], band)
      == countries_worked(contacts, band)
        + Int(band == contact.band and has_new_country(contacts, contact))
  } by {
    one_more_on_band(contacts, contact, band)
  }

  prove every band: Band {
    band_multipliers(contacts + [contact], band)
      == band_multipliers(contacts, band) + if band == contact.band { gain } else { 0 }
  } by {
    one_more_on_band(contacts, contact, band)
  }

  sum_differs_at(
    Band.all,
    Int(contact.band),
    band => band_multipliers(contacts + [contact], band),
    band => band_multipliers(contacts, band),
  )
}

proof fn one_more_on_band(contacts: [Contact], contact: Contact, band: Band) {
  claim zones_worked(contacts + [contact], band)
    == zones_worked(contacts, band) + Int(band == contact.band and has_new_zone(contacts, contact))

  claim countries_worked(contacts + [contact], band)
    == countries_worked(contacts, band)
      + Int(band == contact.band and has_new_country(contacts, contact))

  count_differs_at(
    all_zones(),
    contact.zone - 1,
    zone => is_worked(contacts + [contact], band, zone),
    zone => is_worked(contacts, band, zone),
  )

  count_differs_at(
    all_countries(),
    (contact.country else 1) - 1,
    country => is_country_worked(contacts + [contact], band, country),
    country => is_country_worked(contacts, band, country),
  )
}

pub proof fn scoring_ignores_order(a: [Contact], b: [Contact]) {
  require is_permutation(a, b)
  claim every band: Band {
    every zone: Int { contacts_in(a, band, zone) == contacts_in(b, band, zone) }
  }

  claim every band: Band {
    every country: Int {
      contacts_with(a, band, country) == contacts_with(b, band, country)
    }
  }

  claim every band: Band { zones_worked(a, band) == zones_worked(b, band) }
  claim every band: Band { countries_worked(a, band) == countries_worked(b, band) }
  claim every band: Band {
    contacts_on(a, band) == contacts_on(b, band) and points_on(a, band) == points_on(b, band)
  }

  claim points_of(a) == points_of(b) and multipliers_of(a) == multipliers_of(b)
  claim score_of(a) == score_of(b)

  prove every band: Band {
    every zone: Int { contacts_in(a, band, zone) == contacts_in(b, band, zone) }
  }

  prove every band: Band {
    every country: Int {
      contacts_with(a, band, country) == contacts_with(b, band, country)
    }
  }

  prove every band: Band { zones_worked(a, band) == zones_worked(b, band) }
  prove every band: Band { countries_worked(a, band) == countries_worked(b, band) }

  sum_same(Band.all, band => band_multipliers(a, band), band => band_multipliers(b, band))
}
