// A contact and its entry in a log, and how they're printed and saved.
import json { Json }
import ./band { Band }
import ./call_sign { CallSign }
import ./mask { Zone }

pub const max_country = 999

// A country's number, which the caller looks up.
pub type Country = Int where 1 <= it <= max_country

// Who was worked, and when. The time can be in any unit, such as seconds since 1970.
pub data Call { sign: CallSign, time: Int }

// Each contest has its own table of points, so the caller works them out.
pub data Contact {
  band: Band,
  zone: Zone,
  points: u32,
  call: Call? = none,
  country: Country? = none,
}

// A record with optional fields can't be printed by default, and callers print contacts.
pub Contact is Shown {
  fn text(self) -> LogLine {
    head: LogLine = "Contact \{ band: {@band}, zone: {@zone}, points: {@points}"
    with_call: LogLine = if @call is some(call) { "{head}, call: {call}" } else { head }
    if @country is some(country) { "{with_call}, country: {country} }" } else { "{with_call} }" }
  }
}

// A contact under its id, as it's kept in a saved log.
pub data Entry { id: Int, contact: Contact }

pub Entry is Shown {
  fn text(self) -> LogLine { "Entry \{ id: {@id}, contact: {@contact} }" }
}

pub Contact is Json
pub Entry is Json
