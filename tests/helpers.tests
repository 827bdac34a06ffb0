// The helpers that several test files share.
import zonemask { Band, Call, CallSign, Contact, Country, Scoreboard, Zone }

pub fn sign_of(text: Str) -> CallSign { CallSign.of(text) else panic("it's a call sign") }

// Makes a contact, as in `on(:m20, 14, 3)`, `on(:m20, 14, 3, country: 230)` or
// `on(:m20, 14, 3, "DL1ABC", 100, 230)`. Only a contact with a call sign has a time.
pub fn on(
  band: Band,
  zone: Zone,
  points: u32,
  sign: Str? = none,
  time: Int = 0,
  country: Country? = none,
) -> Contact {
  Contact {
    band,
    zone,
    points,
    call: sign.map(text => Call { sign: sign_of(text), time }),
    country,
  }
}

// Lists the entries' ids, in the log's order.
pub fn ids_of(board: Scoreboard) -> List<Int> { board.entries().map(entry => entry.id) }

// Lists the dupes' ids, lowest first.
pub fn dupes_in(board: Scoreboard) -> List<Int> {
  ids_of(board).filter(id => board.status(id) == :dupe).sorted()
}
