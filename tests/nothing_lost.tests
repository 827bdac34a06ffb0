// The numbered cases are those of the ticket "Don't lose part of a contact without a word".
import json { Sample }
import zonemask { Contact, Entry, Scoreboard, Zone, cq_zones, itu_zones }

const a = `{"id":1,"contact":{"band":"m20","zone":14,"points":3,"call":{"sign":"DL1ABC","time":100},"country":230}}`
const b = `{"id":2,"contact":{"band":"m20","zone":15,"points":3,"call":{"sign":"DL1ABC","time":500},"country":230}}`

// Reads a log as README.md shows.
fn read_log(saved: Str) -> List<Entry> { json.decode_strict<List<Entry>>(saved) }

fn restore(saved: Str) -> Scoreboard { Scoreboard.replay(cq_zones, read_log(saved)) }

// Changes an entry's zone as README.md shows.
fn change_zone(edit board: Scoreboard, id: Int, zone: Zone) {
  logged = board.get(id) else panic("it's logged")
  _ = board.correct(id, Contact { ..logged, zone })
}

test "case 1: a log is read, and saved again as the same text" {
  board = restore("[{a},{b}]")
  expect board.score() == 6 and board.points() == 3 and board.status(2) == :dupe
  expect json.encode(board.entries()) == "[{a},{b}]"
}

test "case 2: a misspelled field is refused" {
  misspelled = a.replace("country", "Country")
  expect read_log("[{misspelled},{b}]") fails json.Error { path: "[0].contact.Country", .. }
}

test "case 3: a misplaced field is refused" {
  misplaced = b.replace(`"call":{"sign":"DL1ABC","time":500}`, `"sign":"DL1ABC","time":500`)
  expect read_log("[{a},{misplaced}]") fails json.Error { path: "[1].contact.sign", .. }
}

test "case 4: an extra field is refused in an entry, a call or a contact" {
  saved = "[{a},{b}]"
  deleted = saved.replace(`"id":1`, `"id":1,"deleted":true`)
  expect read_log(deleted) fails json.Error { path: "[0].deleted", .. }

  with_mode = saved.replace(`"time":500`, `"time":500,"mode":"CW"`)
  expect read_log(with_mode) fails json.Error { path: "[1].contact.call.mode", .. }

  with_note = saved.replace(`"zone":15`, `"zone":15,"note":null`)
  expect read_log(with_note) fails json.Error { path: "[1].contact.note", .. }
}

test "case 5: fields may come in any order, with any spacing" {
  board = restore(
    `[ {"contact": {"country":230, "call":{"time":100,"sign":"dl1abc"}, "points":3, "zone":14, "band":"m20"}, "id":1} ]`
  )
  expect board.score() == 6 and json.encode(board.entries()) == "[{a}]"
}

test "case 6: a call and a country may be left out or be null, and a log may be empty" {
  bare = `[{"id":1,"contact":{"band":"m20","zone":14,"points":3}}]`
  with_nulls = bare.replace(`"points":3`, `"points":3,"call":null,"country":null`)
  expect restore(bare).score() == 3 and restore(with_nulls).score() == 3
  expect restore("[]").score() == 0
}

test "case 7: changing a zone keeps the rest, and a correction erases what it leaves out" {
  var board = restore("[{a},{b}]")
  change_zone(edit board, 2, 16)
  expect json.encode(board.entries()) == "[{a},{b.replace(`"zone":15`, `"zone":16`)}]"
  expect board.status(2) == :dupe and board.score() == 6

  bare = Contact { band: :m20, zone: 16, points: 3 }
  _ = board.correct(2, bare)
  expect board.get(2) == bare and board.status(2) == :counts
  expect board.score() == 18 and board.points() == 6 and board.multipliers() == 3
}

test "a field that's given twice is refused" {
  twice = b.replace(`"zone":15`, `"zone":15,"country":null`)
  expect read_log("[{a},{twice}]") fails json.Error { path: "[1].contact.country", .. }
}

test "a refusal is worded as README.md shows" {
  misspelled = b.replace("country", "Country")
  _ = read_log("[\n{a},\n{misspelled}\n]") catch e {
    expect "{e}" == `"[1].contact": line 3: Country isn't allowed here. Did you mean country?`
    return
  }

  panic("the log was read")
}

test "a number with a point is refused, even if it's whole" {
  with_point = b.replace(`"points":3`, `"points":3.0`)
  expect read_log("[{a},{with_point}]") fails json.Error { path: "[1].contact.points", .. }
}

// README.md warns of this.
test "a program that still calls json.decode skips a field that it doesn't know" {
  marked = a.replace(`"id":1`, `"id":1,"deleted":true`)
  expect json.decode<List<Entry>>("[{marked}]") == read_log("[{a}]")
}

// `first` is the first field that each part of an entry is saved with.
table Part | first: Str {
  entry    | `"id":`
  contact  | `"band":`
  call     | `"sign":`
}

// Stet's JSON lets any record say which version it is, and one that doesn't say is version 1.
const version_mark = `"stet_version":1`

test "Stet's mark of a record's version is read if it's 1, and refused otherwise" {
  first = each(Part.all).first
  marked = "[{b}]".replace(first, "{version_mark},{first}")
  expect read_log(marked) == read_log("[{b}]")

  version = each("0", "2", "null", `"1"`)
  expect read_log(marked.replace(version_mark, `"stet_version":` + version)) fails json.Error { .. }
}

// Every field is in `b` already, so any name is either not part of the saved form or a repeat.
test "one more field is refused at its entry, whatever it is and wherever it stands" (
  before: List<Entry>,
  after: List<Entry>,
  where_in: Part,
  name: Text,
  value: Sample,
) {
  field = "{json.quote(name)}:{value.tree().json()}"
  if field == version_mark { return }

  damaged = b.replace(where_in.first, "{field},{where_in.first}")
  entries =
    before.map(entry => json.encode(entry)) + [damaged] + after.map(entry => json.encode(entry))
  _ = read_log("[{entries.join(",")}]") catch e {
    expect e.path.starts_with("[{before.size}]")
    return
  }

  panic("the log was read")
}

test "changing any contact's zone changes nothing else in it" (
  id: Int,
  contact: Contact,
  zone: Zone,
) {
  var board = Scoreboard.new(itu_zones)
  board.add(id, contact)
  change_zone(edit board, id, zone)
  expect board.get(id)?.zone == zone

  change_zone(edit board, id, contact.zone)
  expect board.get(id) == contact
}
