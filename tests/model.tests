// Compares the package with a plain list of entries, which is scored from scratch each time.
import random
import zonemask { Band, Contact, Entry, Scoreboard, Zone }

type Model { entries: List<Entry> = [] }

fn Model.zones(self, band: Band) -> Set<Int> {
  Set.of(@entries.filter(entry => entry.contact.band == band).map(entry => Int(entry.contact.zone)))
}

fn Model.score(self) -> Int {
  pairs = Set.of(@entries.map(entry => (entry.contact.band, entry.contact.zone)))
  @entries.sum(entry => Int(entry.contact.points)) * pairs.size
}

// With so few choices, steps often share an id or a zone. The contest has no zone 81.
const zone_count = 80
const bands: [Band; 3] = [:m2190, :m20, :submm]
const zones: [Zone; 5] = [1, 64, 65, 80, 81]

type Id = Int where 0 <= it < 8
type BandPick = Int where 0 <= it < 3
type ZonePick = Int where 0 <= it < 5
type Step = add(Id, BandPick, ZonePick, u32) | remove(Id) | replay_shuffled(u8)

fn take_step(edit board: Scoreboard, edit model: Model, step: Step) {
  match step {
    :add(id, band, zone, points) => {
      add(edit board, edit model, id, Contact { band: bands[band], zone: zones[zone], points })
    }
    :remove(id) => {
      expect board.remove(id) == model.entries.first_where(entry => entry.id == id)?.contact
      if model.entries.find_where(entry => entry.id == id) is some(gap) {
        model.entries.swap(gap, model.entries.size - 1)
        _ = model.entries.pop()
      }
    }
    :replay_shuffled(seed) => {
      var rng = random.new(seed)
      rng.shuffle(edit model.entries)
      board = Scoreboard.replay(zone_count, model.entries)
    }
  }
}

fn add(edit board: Scoreboard, edit model: Model, id: Int, contact: Contact) {
  if contact.zone > zone_count {
    expect board.quote(contact) fails :zone_outside_contest(81)
    expect board.add(id, contact) fails :zone_outside_contest(81)
  } else if model.entries.any(entry => entry.id == id) {
    expect board.add(id, contact) fails :id_in_use(_)
  } else {
    before = model.score()
    model.entries.push(Entry { id, contact })
    expect board.quote(contact) == model.score() - before
    board.add(id, contact)
  }
}

fn expect_agreement(board: Scoreboard, model: Model) {
  expect board.score() == model.score()
  expect board.entries() == model.entries
  for band in bands {
    worked = model.zones(band)
    var bits: i128 = 0, needed = List<Zone>()
    for zone in 1..=zone_count {
      if worked.has(zone) { bits += i128(1) << (zone - 1) } else { needed.push(zone) }
    }

    expect board.mask(band).wrap_to_i128() == bits
    expect board.multipliers_on(band) == worked.size
    expect board.needed(band) == needed
  }
}

test "a scoreboard agrees with a plain list of entries" (steps: List<Step>) {
  var board = Scoreboard.new(zone_count), model = Model {}
  for step in steps {
    take_step(edit board, edit model, step)
    expect_agreement(board, model)
  }
}
