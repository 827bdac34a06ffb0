test "a band is found by its own label, in either case" {
  band = each(Band.all)
  expect Band.from_label(band.label) == band
  expect Band.from_label(band.label.upper_ascii()) == band
}

expect Band.from_label("20m") == Band.m20
expect Band.from_label("1.25cm") == Band.cm1_25
expect Band.from_label("11m") is none
expect Band.from_label("") is none
expect Band.from_label("20") is none
expect Band.from_label("m20") is none

// A band's name is its label with the unit first and _ for a point, so each checks the other.
const units: [Str; 3] = ["mm", "cm", "m"]

fn unit_of(band: Band) -> Str {
  units.first_where(unit => band.name.starts_with(unit)) else panic("a name starts with a unit")
}

fn length_of(band: Band) -> Text { band.name.trim_prefix(unit_of(band)).replace("_", ".") }

fn millimeters(band: Band) -> F64 {
  if band == :submm { return 0.0 }
  length = length_of(band).to_float() else panic("a name ends with a number")
  length * match unit_of(band) {
    "m" => 1000.0
    "cm" => 10.0
    else => 1.0
  }
}

test "a typed wavelength finds the band that's named for it" {
  band = each(Band.all)
  typed = if band == :submm { "submm" } else { "{length_of(band)}{unit_of(band)}" }
  expect band.label == typed
  expect Band.from_label(typed) == band
}

test "the bands are listed from the longest wavelength to the shortest" {
  expect Band.all.size == 33
  for i in 1..Band.all.size {
    expect millimeters(Band.all[i - 1]) > millimeters(Band.all[i])
  }
}
