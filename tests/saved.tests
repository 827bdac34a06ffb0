// Users have logs on disk, which every later version has to read as they were meant. If one of
// these tests fails, mend the code and leave the saved text alone. A band can be renamed in code
// and keep its saved name, with `Band is Json { new_name as "old_name" }`.
import json { Json, Sample }
import zonemask { Band, Contact, Entry, Scoreboard, cq_zones, itu_zones }
import ./helpers { on }

// Entry n is a 3-point contact in zone n, on the band that has the nth of these labels. They're
// text, so that a tool that renames a band doesn't change them too.
const every_band: [u8] = embed "golden/every_band.json"

const labels: List<Text> = [
  "2190m", "630m", "560m", "160m", "80m", "60m", "40m", "30m", "20m", "17m", "15m", "12m", "10m",
  "8m", "6m", "5m", "4m", "2m", "1.25m", "70cm", "33cm", "23cm", "13cm", "9cm", "6cm", "3cm",
  "1.25cm", "6mm", "4mm", "2.5mm", "2mm", "1mm", "submm",
]

// README.md shows these two forms.
const bare_entry = `{"id":7,"contact":{"band":"m20","zone":14,"points":3}}`
const full_entry = `{"id":7,"contact":{"band":"m20","zone":14,"points":3,"call":{"sign":"DL1ABC","time":100},"country":230}}`

// These are a station's entry that counts, and its dupe.
const counted = `{"id":1,"contact":{"band":"m20","zone":14,"points":3,"call":{"sign":"DL1ABC","time":100},"country":230}}`
const dupe = `{"id":2,"contact":{"band":"m20","zone":15,"points":3,"call":{"sign":"DL1ABC","time":500},"country":230}}`

type Reader = strict | lenient

// README.md shows the strict reader, and older programs use the other. The tests try both, apart
// from those at the end of this file.
fn decode<T: Json + Owned>(reader: Reader, saved: [u8]) -> T {
  match reader {
    :strict => json.decode_strict<T>(saved)
    :lenient => json.decode<T>(saved)
  }
}

fn restore(reader: Reader, saved: Str) -> Scoreboard {
  Scoreboard.replay(cq_zones, decode<List<Entry>>(reader, saved))
}

test "a log that was saved earlier is read with each contact on its band" {
  reader = each(Reader.all)
  log = decode<List<Entry>>(reader, every_band)
  expect log.size == labels.size
  board = Scoreboard.replay(cq_zones, log)
  for at, label in labels {
    band = Band.from_label(label) else panic("a band that was saved still exists")
    expect log[at] == Entry { id: at + 1, contact: Contact { band, zone: at + 1, points: 3 } }
    expect board.has_worked(band, at + 1) and board.multipliers_on(band) == 1
  }

  expect board.score() == 99 * 33
}

test "a log is still written as it was" {
  reader = each(Reader.all)
  board = Scoreboard.replay(cq_zones, decode<List<Entry>>(reader, every_band))
  expect json.encode(board.entries()) == every_band.utf8_lossy().words().list().join("")
}

test "a log that's saved as JSON reads back the same" (log: List<Entry>) {
  reader = each(Reader.all)
  expect decode<List<Entry>>(reader, json.encode(log)) == log
}

test "a log is read, and saved again as the same text" {
  reader = each(Reader.all)
  board = restore(reader, "[{counted},{dupe}]")
  expect board.score() == 6 and board.points() == 3 and board.status(2) == :dupe
  expect json.encode(board.entries()) == "[{counted},{dupe}]"
}

test "a contact with no call sign or country is saved without those fields" {
  contact = on(:m20, 14, 3)
  expect json.encode(Entry { id: 7, contact }) == bare_entry

  var board = Scoreboard.new(cq_zones)
  board.add(1, contact)
  board.add(2, contact)
  saved = `"contact":{"band":"m20","zone":14,"points":3}`
  expect json.encode(board.entries()) == "[\{\"id\":1,{saved}},\{\"id\":2,{saved}}]"
}

test "an entry is saved with its call sign, time and country" {
  reader = each(Reader.all)
  entry = Entry { id: 7, contact: on(:m20, 14, 3, "dl1abc", 100, 230) }
  expect json.encode(entry) == full_entry
  expect decode<Entry>(reader, full_entry) == entry
  expect decode<Entry>(reader, full_entry.replace("DL1ABC", "dl1Abc")) == entry
}

test "fields may come in any order, with any spacing" {
  reader = each(Reader.all)
  board = restore(
    reader,
    `[ {"contact": {"country":230, "call":{"time":100,"sign":"dl1abc"}, "points":3, "zone":14, "band":"m20"}, "id":1} ]`,
  )
  expect board.score() == 6 and json.encode(board.entries()) == "[{counted}]"
}

test "a call and a country may be left out or be null, and a log may be empty" {
  reader = each(Reader.all)
  bare = `[{"id":1,"contact":{"band":"m20","zone":14,"points":3}}]`
  with_nulls = bare.replace(`"points":3`, `"points":3,"call":null,"country":null`)
  expect restore(reader, bare).score() == 3 and restore(reader, with_nulls).score() == 3
  expect restore(reader, "[]").score() == 0
}

test "the ends of each range are read exactly" {
  reader = each(Reader.all)
  saved = """
    [\{"id":-9223372036854775808,"contact":\{"band":"m20","zone":1,"points":0}},
    \{"id":9223372036854775807,"contact":\{"band":"m20","zone":90,"points":4294967295}}]
    """

  board = Scoreboard.replay(itu_zones, decode<List<Entry>>(reader, saved))
  expect board.get(Int.min_value()) == Contact { band: :m20, zone: 1, points: 0 }
  expect board.get(Int.max_value()) == Contact { band: :m20, zone: 90, points: 0xffff_ffff }
}

test "a saved time can be any whole number" {
  reader = each(Reader.all)
  time = each(Int.min_value(), -1, 0, Int.max_value())
  expect decode<Entry>(reader, full_entry.replace("100", "{time}")).contact.call?.time == time
}

test "a saved country is read only from 1 to 999" {
  reader = each(Reader.all)
  number = each(Int.min_value(), -1, 0, 1, 999, 1000, Int.max_value())
  saved = bare_entry.replace(`"points":3`, `"points":3,"country":` + "{number}")
  if number == 1 or number == 999 {
    entry = Entry { id: 7, contact: on(:m20, 14, 3, country: number) }
    expect decode<Entry>(reader, saved) == entry and json.encode(entry) == saved
  } else {
    expect decode<Entry>(reader, saved) fails json.Error { path: "contact.country", .. }
  }
}

test "a saved entry with an impossible band, zone or points isn't read" {
  reader = each(Reader.all)
  (good, bad) = each(("m20", "m11"), (":14", ":0"), (":14", ":91"), (":3", ":-3"))
  expect decode<Entry>(reader, bare_entry) succeeds
  expect decode<Entry>(reader, bare_entry.replace(good, bad)) fails json.Error { .. }
}

test "a saved entry with an impossible call sign isn't read" {
  reader = each(Reader.all)
  sign = each("", "K1", "ABCDEFGHIJKLMNOPQRSTU", "DL1 ABC", "DL1ABC ", "DL1ÄBC")
  expect decode<Entry>(reader, full_entry.replace("DL1ABC", sign)) fails json.Error {
    path: "contact.call.sign",
    ..,
  }
}

test "a saved entry with just one of call sign and time isn't read" {
  reader = each(Reader.all)
  (good, bad) = each(
    (`,"time":100`, ""),
    (`"sign":"DL1ABC",`, ""),
    ("100", "null"),
    ("100", "100.5"),
    (`"DL1ABC"`, "null"),
    (`{"sign":"DL1ABC","time":100}`, `"DL1ABC"`),
  )

  expect decode<Entry>(reader, full_entry.replace(good, bad)) fails json.Error { .. }
}

// A guess at any of these would give a wrong score without a word.
test "a saved entry isn't read if a field is missing, or its points don't fit" {
  reader = each(Reader.all)
  damaged = each(
    `{"contact":{"band":"m20","zone":14,"points":3}}`,
    `{"id":7}`,
    `{"id":7,"contact":{"zone":14,"points":3}}`,
    `{"id":7,"contact":{"band":"m20","points":3}}`,
    `{"id":7,"contact":{"band":"m20","zone":14}}`,
    `{"id":7,"contact":{"band":"m20","zone":14,"points":4294967296}}`,
  )

  expect decode<Entry>(reader, damaged) fails json.Error { .. }
}

test "a log that was cut short isn't read" {
  reader = each(Reader.all)
  for size in 0..every_band.trim_end().size {
    expect decode<List<Entry>>(reader, every_band[..size]) fails json.Error { .. }
  }
}

// The rest of this file is about how the strict reader keeps a field from being lost.

// Reads a log as README.md shows.
fn read_log(saved: Str) -> List<Entry> { json.decode_strict<List<Entry>>(saved) }

test "a misspelled field is refused" {
  misspelled = counted.replace("country", "Country")
  expect read_log("[{misspelled},{dupe}]") fails json.Error { path: "[0].contact.Country", .. }
}

test "a misplaced field is refused" {
  misplaced = dupe.replace(`"call":{"sign":"DL1ABC","time":500}`, `"sign":"DL1ABC","time":500`)
  expect read_log("[{counted},{misplaced}]") fails json.Error { path: "[1].contact.sign", .. }
}

test "an extra field is refused in an entry, a call or a contact" {
  saved = "[{counted},{dupe}]"
  deleted = saved.replace(`"id":1`, `"id":1,"deleted":true`)
  expect read_log(deleted) fails json.Error { path: "[0].deleted", .. }

  with_mode = saved.replace(`"time":500`, `"time":500,"mode":"CW"`)
  expect read_log(with_mode) fails json.Error { path: "[1].contact.call.mode", .. }

  with_note = saved.replace(`"zone":15`, `"zone":15,"note":null`)
  expect read_log(with_note) fails json.Error { path: "[1].contact.note", .. }
}

test "a field that's given twice is refused" {
  twice = dupe.replace(`"zone":15`, `"zone":15,"country":null`)
  expect read_log("[{counted},{twice}]") fails json.Error { path: "[1].contact.country", .. }
}

test "a refusal is worded as README.md shows" {
  misspelled = dupe.replace("country", "Country")
  _ = read_log("[\n{counted},\n{misspelled}\n]") catch e {
    expect "{e}" == `"[1].contact": line 3: Country isn't allowed here. Did you mean country?`
    return
  }

  panic("the log was read")
}

test "a number with a point is refused, even if it's whole" {
  with_point = dupe.replace(`"points":3`, `"points":3.0`)
  expect read_log("[{counted},{with_point}]") fails json.Error { path: "[1].contact.points", .. }
}

// README.md warns of this.
test "a program that still calls json.decode skips a field that it doesn't know" {
  marked = counted.replace(`"id":1`, `"id":1,"deleted":true`)
  expect json.decode<List<Entry>>("[{marked}]") == read_log("[{counted}]")
}

// `first` is the first field that each part of an entry is saved with.
table Part | first: Str {
  entry    | `"id":`
  contact  | `"band":`
  call     | `"sign":`
}

// Stet's JSON lets any record say which version it is, and one that doesn't say is version 1.
const version_mark = `"stet_version":1`

test "Stet's mark of a record's version is read if it's 1, and refused otherwise" {
  first = each(Part.all).first
  marked = "[{dupe}]".replace(first, "{version_mark},{first}")
  expect read_log(marked) == read_log("[{dupe}]")

  version = each("0", "2", "null", `"1"`)
  expect read_log(marked.replace(version_mark, `"stet_version":` + version)) fails json.Error { .. }
}

// Every field is in `dupe` already, so any name is either not part of the saved form or a repeat.
test "one more field is refused at its entry, whatever it is and wherever it stands" (
  before: List<Entry>,
  after: List<Entry>,
  where_in: Part,
  name: Text,
  value: Sample,
) {
  field = "{json.quote(name)}:{value.tree().json()}"
  if field == version_mark { return }

  damaged = dupe.replace(where_in.first, "{field},{where_in.first}")
  entries =
    before.map(entry => json.encode(entry)) + [damaged] + after.map(entry => json.encode(entry))
  _ = read_log("[{entries.join(",")}]") catch e {
    expect e.path.starts_with("[{before.size}]")
    return
  }

  panic("the log was read")
}
