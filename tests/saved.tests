// Users have logs on disk, which every later version has to read as they were meant. If one of
// these tests fails, mend the code and leave the saved text alone. A band can be renamed in code
// and keep its saved name, with `Band is Json { new_name as "old_name" }`.
import json { Json }
import zonemask { Band, Call, CallSign, Contact, Entry, Scoreboard, cq_zones, itu_zones }

// Entry n is a 3-point contact in zone n, on the band that has the nth of these labels. They're
// text, so that a tool that renames a band doesn't change them too.
const every_band: [u8] = embed "golden/every_band.json"

const labels: List<Text> = [
  "2190m", "630m", "560m", "160m", "80m", "60m", "40m", "30m", "20m", "17m", "15m", "12m", "10m",
  "8m", "6m", "5m", "4m", "2m", "1.25m", "70cm", "33cm", "23cm", "13cm", "9cm", "6cm", "3cm",
  "1.25cm", "6mm", "4mm", "2.5mm", "2mm", "1mm", "submm",
]

type Reader = strict | lenient

// README.md shows the strict reader, and older programs use the other. Each test here tries both.
fn decode<T: Json + Owned>(reader: Reader, saved: [u8]) -> T {
  match reader {
    :strict => json.decode_strict<T>(saved)
    :lenient => json.decode<T>(saved)
  }
}

test "a log that was saved earlier is read with each contact on its band" {
  reader = each(Reader.all)
  log = decode<List<Entry>>(reader, every_band)
  expect log.size == labels.size
  board = Scoreboard.replay(cq_zones, log)
  for at, label in labels {
    band = Band.from_label(label) else panic("a band that was saved still exists")
    expect log[at] == Entry { id: at + 1, contact: Contact { band, zone: at + 1, points: 3 } }
    expect board.has_worked(band, at + 1) and board.multipliers_on(band) == 1
  }

  expect board.score() == 99 * 33
}

test "a log is still written as it was" {
  reader = each(Reader.all)
  board = Scoreboard.replay(cq_zones, decode<List<Entry>>(reader, every_band))
  expect json.encode(board.entries()) == every_band.utf8_lossy().words().list().join("")
}

test "the ends of each range are read exactly" {
  reader = each(Reader.all)
  saved = """
    [\{"id":-9223372036854775808,"contact":\{"band":"m20","zone":1,"points":0}},
    \{"id":9223372036854775807,"contact":\{"band":"m20","zone":90,"points":4294967295}}]
    """

  board = Scoreboard.replay(itu_zones, decode<List<Entry>>(reader, saved))
  expect board.get(Int.min_value()) == Contact { band: :m20, zone: 1, points: 0 }
  expect board.get(Int.max_value()) == Contact { band: :m20, zone: 90, points: 0xffff_ffff }
}

// A guess at any of these would give a wrong score without a word.
test "a saved entry isn't read if a field is missing, or its points don't fit" {
  reader = each(Reader.all)
  damaged = each(
    `{"contact":{"band":"m20","zone":14,"points":3}}`,
    `{"id":7}`,
    `{"id":7,"contact":{"zone":14,"points":3}}`,
    `{"id":7,"contact":{"band":"m20","points":3}}`,
    `{"id":7,"contact":{"band":"m20","zone":14}}`,
    `{"id":7,"contact":{"band":"m20","zone":14,"points":4294967296}}`,
  )

  expect decode<Entry>(reader, damaged) fails json.Error { .. }
}

test "a log that was cut short isn't read" {
  reader = each(Reader.all)
  for size in 0..every_band.trim_end().size {
    expect decode<List<Entry>>(reader, every_band[..size]) fails json.Error { .. }
  }
}

// README.md shows this form.
const full_entry = `{"id":7,"contact":{"band":"m20","zone":14,"points":3,"call":{"sign":"DL1ABC","time":100},"country":230}}`

test "an entry is saved with its call sign, time and country" {
  reader = each(Reader.all)
  sign = CallSign.of("dl1abc") else panic("it's a call sign")
  call = Call { sign, time: 100 }
  entry = Entry { id: 7, contact: Contact { band: :m20, zone: 14, points: 3, call, country: 230 } }
  expect json.encode(entry) == full_entry
  expect decode<Entry>(reader, full_entry) == entry
  expect decode<Entry>(reader, full_entry.replace("DL1ABC", "dl1Abc")) == entry
}

test "a saved time can be any whole number" {
  reader = each(Reader.all)
  time = each(Int.min_value(), -1, 0, Int.max_value())
  expect decode<Entry>(reader, full_entry.replace("100", "{time}")).contact.call?.time == time
}

test "a saved entry with an impossible call sign isn't read" {
  reader = each(Reader.all)
  sign = each("", "K1", "ABCDEFGHIJKLMNOPQRSTU", "DL1 ABC", "DL1ABC ", "DL1ÄBC")
  expect decode<Entry>(reader, full_entry.replace("DL1ABC", sign)) fails json.Error {
    path: "contact.call.sign",
    ..,
  }
}

test "a saved entry with just one of call sign and time isn't read" {
  reader = each(Reader.all)
  (good, bad) = each(
    (`,"time":100`, ""),
    (`"sign":"DL1ABC",`, ""),
    ("100", "null"),
    ("100", "100.5"),
    (`"DL1ABC"`, "null"),
    (`{"sign":"DL1ABC","time":100}`, `"DL1ABC"`),
  )

  expect decode<Entry>(reader, full_entry.replace(good, bad)) fails json.Error { .. }
}
