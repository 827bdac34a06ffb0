// Compares the package with a plain list of entries, which is scored from scratch each time.
import random
import zonemask { Band, Call, Contact, Country, Entry, Scoreboard, Status, Summary, Zone }
import ./helpers { sign_of }

type Model { entries: List<Entry> = [] }

// Sorts by one rule at a time, the least important first, and keeps each station's first entry.
fn Model.counting(self) -> List<Entry> {
  var seen = Set<(Band, Text)>(), counting = List<Entry>()
  for entry in @entries
      .sorted_by(entry => entry.id)
      .sorted_by(entry => entry.contact.country else -1)
      .sorted_by(entry => entry.contact.zone)
      .sorted_by(entry => 0xffff_ffff - entry.contact.points)
      .sorted_by(entry => entry.contact.call?.time else 0) {
    if entry.contact.call is not some(call) or seen.add((entry.contact.band, "{call.sign}")) {
      counting.push(entry)
    }
  }

  counting
}

fn Model.score(self) -> Int {
  contacts = @counting().map(entry => entry.contact)
  zone_pairs = Set.of(contacts.map(contact => (contact.band, contact.zone)))
  country_pairs = Set.of(contacts.filter_map(contact => (contact.band, try contact.country)))
  contacts.sum(contact => Int(contact.points)) * (zone_pairs.size + country_pairs.size)
}

// With so few choices, steps often share an id, a zone or a station. The contest has no zone 81.
const zone_count = 80
const bands: [Band; 3] = [:m2190, :m20, :submm]
const zones: [Zone; 5] = [1, 64, 65, 80, 81]
const countries: [Country; 3] = [1, 64, 999]
const signs: [Str; 3] = ["K1A", "k1a", "K1A/P"]
const times: [Int; 3] = [Int.min_value(), 0, Int.max_value()]

type Id = Int where 0 <= it < 8
type Pick = Int where 0 <= it < 3
type ZonePick = Int where 0 <= it < 5
data Picks { band: Pick, zone: ZonePick, points: u32, call: (Pick, Pick)?, country: Pick? }
type Step = add(Id, Picks) | correct(Id, Picks) | remove(Id) | replay_shuffled(u8)

fn Picks.contact(self) -> Contact {
  Contact {
    band: bands[@band],
    zone: zones[@zone],
    points: @points,
    call: @call.map(((sign, time)) => Call { sign: sign_of(signs[sign]), time: times[time] }),
    country: @country.map(pick => countries[pick]),
  }
}

fn take_step(edit board: Scoreboard, edit model: Model, step: Step) {
  match step {
    :add(id, picks) => add(edit board, edit model, id, picks.contact())
    :correct(id, picks) => correct(edit board, edit model, id, picks.contact())
    :remove(id) => {
      expect board.remove(id) == model.entries.first_where(entry => entry.id == id)?.contact
      if model.entries.find_where(entry => entry.id == id) is some(gap) {
        model.entries.swap(gap, model.entries.size - 1)
        _ = model.entries.pop()
      }
    }
    :replay_shuffled(seed) => {
      var rng = random.new(seed)
      rng.shuffle(edit model.entries)
      board = Scoreboard.replay(zone_count, model.entries)
    }
  }
}

fn add(edit board: Scoreboard, edit model: Model, id: Int, contact: Contact) {
  if contact.zone > zone_count {
    expect board.quote(contact) fails :zone_outside_contest(81)
    expect board.add(id, contact) fails :zone_outside_contest(81)
  } else if model.entries.any(entry => entry.id == id) {
    expect board.add(id, contact) fails :id_in_use(_)
  } else {
    before = model.score()
    model.entries.push(Entry { id, contact })
    expect board.quote(contact) == model.score() - before
    board.add(id, contact)
  }
}

fn correct(edit board: Scoreboard, edit model: Model, id: Int, contact: Contact) {
  if contact.zone > zone_count {
    expect board.correct(id, contact) fails :zone_outside_contest(81)
  } else if model.entries.find_where(entry => entry.id == id) is some(at) {
    expect board.correct(id, contact) == model.entries[at].contact
    model.entries[at].contact = contact
  } else {
    expect board.correct(id, contact) is none
  }
}

fn expect_agreement(board: Scoreboard, model: Model) {
  expect board.score() == model.score()
  expect board.entries() == model.entries
  counting = model.counting()
  for id in 0..8 {
    status: Status? = if counting.any(entry => entry.id == id) {
      :counts
    } else if model.entries.any(entry => entry.id == id) {
      :dupe
    } else {
      none
    }

    expect board.status(id) == status
  }

  for band in bands {
    on_band = counting.filter(entry => entry.contact.band == band)
    worked = Set.of(on_band.map(entry => Int(entry.contact.zone)))
    worked_countries = Set.of(on_band.filter_map(entry => entry.contact.country))
    var bits: i128 = 0, needed = List<Zone>()
    for zone in 1..=zone_count {
      if worked.has(zone) { bits += i128(1) << (zone - 1) } else { needed.push(zone) }
    }

    expect board.mask(band).wrap_to_i128() == bits
    expect board.multipliers_on(band) == worked.size + worked_countries.size
    expect board.needed(band) == needed
    expect board.summary(band) == Summary {
      contacts: on_band.size,
      dupes: model.entries.count(entry => entry.contact.band == band) - on_band.size,
      points: on_band.sum(entry => Int(entry.contact.points)),
      zones: worked.size,
      countries: worked_countries.size,
    }

    for country in countries {
      expect board.has_worked_country(band, country) == worked_countries.has(country)
    }

    for sign in signs.map(sign_of) {
      expect board.counting_entry(band, sign)
        == on_band.first_where(entry => entry.contact.call?.sign == sign)
    }
  }
}

test "a scoreboard agrees with a plain list of entries" (steps: List<Step>) {
  var board = Scoreboard.new(zone_count), model = Model {}
  for step in steps {
    take_step(edit board, edit model, step)
    expect_agreement(board, model)
  }
}

// Generated steps seldom give one station several dupes that tie, so this draws longer runs that
// do.
test "a scoreboard agrees with a plain list through a pile of dupes" {
  var rng = random.new(each(1..9)), board = Scoreboard.new(zone_count), model = Model {}
  for _ in 0..335 {
    picks = Picks {
      band: 1,
      zone: rng.below(5),
      points: u32(rng.below(3)),
      call: if rng.below(8) == 0 { none } else { (rng.below(3), rng.below(3)) },
      country: Pick.of(rng.below(4)),
    }

    step: Step = match rng.below(40) {
      0 => :replay_shuffled(u8(rng.below(256)))
      1..=9 => :remove(rng.below(8))
      10..=19 => :correct(rng.below(8), picks)
      else => :add(rng.below(8), picks)
    }

    take_step(edit board, edit model, step)
    expect_agreement(board, model)
  }
}
