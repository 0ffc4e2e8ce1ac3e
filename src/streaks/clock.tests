import ./helpers { at, day }

test "the date is the one on the listener's clock" {
  expect at("2027-01-07T23:59:59-08:00").date() == day("2027-01-07")
  expect at("2027-01-08T00:00:00+05:45").date() == day("2027-01-08")
  expect at("1969-12-31T23:59:59Z").date() == day("1969-12-31")
}

test "the time left runs to local midnight" {
  expect at("2027-01-07T23:59:59-08:00").seconds_left() == 1
  expect at("2027-01-07T00:00:00+11:00").seconds_left() == 86_400
}

test "a fraction of a second is dropped" {
  expect at("2027-01-07T23:59:59.999+01:00") == at("2027-01-07T23:59:59+01:00")
}

test "a time needs an offset, and a date on every clock" {
  text =
    each("2027-01-07T21:30:00", "2027-01-07", "", "0000-01-01T23:59:59Z", "9999-12-31T00:00:00Z")
  expect ClockTime.read(text) is none
}

test "a time reads back as it was written" (written: ClockTime) {
  expect ClockTime.read("{written}") == written
}
