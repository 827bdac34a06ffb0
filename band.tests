test "a band is found by its own label, in either case" {
  band = each(Band.all)
  expect Band.from_label(band.label) == band
  expect Band.from_label(band.label.upper_ascii()) == band
}

expect Band.from_label("20m") == Band.m20
expect Band.from_label("1.25cm") == Band.cm1_25
expect Band.from_label("11m") is none
expect Band.from_label("") is none
