// Running totals of a set of contacts, from which the masks and the score are read.
import ./band { Band, band_count }
import ./contact { Contact, Country }
import ./mask { Mask, Zone, max_zones }
import ./scoring {
  contacts_in, contacts_on, contacts_with, countries_worked, has_new_country, is_worked, less_one,
  multipliers_of, points_of, points_on, score_of, zones_worked,
}

// A Map holds fewer entries than this, so no log has more contacts.
pub const max_contacts = 1 << 32

// The totals for one band. Its zones are counted from its mask.
pub data Line { contacts: Size = 0, points: i128 = 0, countries: Size = 0 }

pub type Totals {
  // The contacts that have been added and not removed, in no particular order.
  pub readonly counted: ProofOnly<List<Contact>>,
  worked: [Mask; band_count],
  // The number of contacts in each zone of each band, so that a removal needn't search the log.
  zone_tallies: [[Size; max_zones]; band_count],
  // Likewise for countries, of which a log has too few to be worth a table.
  country_tallies: Map<(Band, Country), Size>,
  pub readonly lines: [Line; band_count],
  pub readonly points: i128,
  multiplier_total: Int,
}
  claim @counted.size <= max_contacts
  claim every band: Band {
    every zone: Zone {
      @zone_tallies[Int(band)][zone - 1] == contacts_in(@counted, band, zone)
    }
  }
  claim every band: Band {
    every zone: Zone {
      @worked[Int(band)].has_bit_for(zone) == (@zone_tallies[Int(band)][zone - 1] > 0)
    }
  }
  claim every band: Band {
    every country: Country {
      (@country_tallies.get((band, country)) else 0) == contacts_with(@counted, band, country)
    }
  }
  claim every band: Band { @lines[Int(band)].contacts == contacts_on(@counted, band) }
  claim every band: Band { @lines[Int(band)].points == points_on(@counted, band) }
  claim every band: Band {
    @lines[Int(band)].countries == countries_worked(@counted, band)
  }
  claim @points == points_of(@counted)
  claim @multiplier_total == multipliers_of(@counted)

pub fn Totals.new() -> Totals {
  claim result.counted.is_empty()

  Totals {
    counted: proof_only([]),
    worked: [Mask.empty(); band_count],
    zone_tallies: [[0; max_zones]; band_count],
    country_tallies: Map(),
    lines: [Line {}; band_count],
    points: 0,
    multiplier_total: 0,
  }
}

pub fn Totals.add(edit self, contact: Contact) {
  proved require @counted.size < max_contacts
  claim @counted == old @counted + [contact]

  proof scoring.one_more_contact(@counted, contact)
  prove if contact.country is some(country) {
    has_new_country(@counted, contact) == (@country_tally(contact.band, country) == 0)
  }

  @counted = proof_only(@counted + [contact])
  @points += contact.points
  edit line = @lines[Int(contact.band)]
  line.contacts += 1
  line.points += contact.points
  edit tally = @zone_tallies[Int(contact.band)][contact.zone - 1]
  tally += 1
  if tally == 1 {
    @worked[Int(contact.band)].add(contact.zone)
    @multiplier_total += 1
  }

  country = contact.country else return
  edit country_tally = @country_tallies.get_or_insert((contact.band, country), 0)
  country_tally += 1
  if country_tally == 1 {
    line.countries += 1
    @multiplier_total += 1
  }
}

pub fn Totals.remove(edit self, contact: Contact) {
  proved require @counted.has(contact)
  claim @counted == less_one(old @counted, contact)

  spec rest = less_one(@counted, contact)
  proof scoring.scoring_ignores_order(rest + [contact], @counted)
  proof scoring.one_more_contact(rest, contact)
  prove if contact.country is some(country) {
    @country_tally(contact.band, country) == contacts_with(rest, contact.band, country) + 1
      and @country_tallies.has((contact.band, country))
      and has_new_country(rest, contact) == (@country_tally(contact.band, country) == 1)
  }

  @counted = proof_only(rest)
  @points -= contact.points
  edit line = @lines[Int(contact.band)]
  line.contacts -= 1
  line.points -= contact.points
  edit tally = @zone_tallies[Int(contact.band)][contact.zone - 1]
  tally -= 1
  if tally == 0 {
    @worked[Int(contact.band)].remove(contact.zone)
    @multiplier_total -= 1
  }

  country = contact.country else return
  edit country_tally = @country_tallies[(contact.band, country)]
  country_tally -= 1
  if country_tally == 0 {
    line.countries -= 1
    @multiplier_total -= 1
  }
}

pub fn Totals.mask(self, band: Band) -> Mask {
  claim every zone: Int { result.has_bit_for(zone) == is_worked(@counted, band, zone) }
  claim result.zones_set() == zones_worked(@counted, band)

  @worked[Int(band)]
}

pub fn Totals.country_tally(self, band: Band, country: Country) -> Size {
  claim result == contacts_with(@counted, band, country)

  @country_tallies.get((band, country)) else 0
}

pub fn Totals.multipliers(self) -> Int {
  claim result == multipliers_of(@counted)

  @multiplier_total
}

pub fn Totals.score(self) -> i128 {
  claim result == score_of(@counted)

  @points * @multipliers()
}

// Returns what adding a contact would add to the score.
pub fn Totals.quote(self, contact: Contact) -> i128 {
  claim result == score_of(@counted + [contact]) - score_of(@counted)
  claim result >= 0

  proof scoring.one_more_contact(@counted, contact)
  var multipliers = @multipliers()
  if not @mask(contact.band).has(contact.zone) { multipliers += 1 }
  if contact.country is some(country) and @country_tally(contact.band, country) == 0 {
    multipliers += 1
  }

  (@points + contact.points) * multipliers - @score()
}

// Returns what it would add to the score to swap one of its contacts for another on the same band.
pub fn Totals.quote_swap(self, leaving: Contact, contact: Contact) -> i128 {
  proved require @counted.has(leaving), leaving.band == contact.band
  claim result == score_of(less_one(@counted, leaving) + [contact]) - score_of(@counted)

  spec rest = less_one(@counted, leaving)
  proof scoring.scoring_ignores_order(rest + [leaving], @counted)
  proof scoring.one_more_contact(rest, leaving)
  proof scoring.one_more_contact(rest, contact)
  prove every zone: Zone {
    @zone_tallies[Int(contact.band)][zone - 1]
      == contacts_in(rest, contact.band, zone) + Int(zone == leaving.zone)
  }

  prove every country: Country {
    @country_tally(contact.band, country)
      == contacts_with(rest, contact.band, country) + Int(country == leaving.country)
  }

  band = contact.band
  var multipliers = @multipliers()
  if contact.zone != leaving.zone {
    if @zone_tallies[Int(band)][contact.zone - 1] == 0 { multipliers += 1 }
    if @zone_tallies[Int(band)][leaving.zone - 1] == 1 { multipliers -= 1 }
  }

  if contact.country != leaving.country {
    if contact.country is some(gained) and @country_tally(band, gained) == 0 { multipliers += 1 }
    if leaving.country is some(lost) and @country_tally(band, lost) == 1 { multipliers -= 1 }
  }

  prove multipliers == multipliers_of(rest + [contact])
  prove @points - leaving.points + contact.points == points_of(rest + [contact])
  (@points - leaving.points + contact.points) * multipliers - @score()
}
