import ./helpers { at, day, span, token_a_week }

fn marks(spans: [Span], now: Str) -> List<Mark> {
  calendar = Calendar(spans, at(now), token_a_week)
  calendar.dates().map(date => calendar.mark(date))
}

test "a date is earned by exactly the minimum, and missed by a second less" {
  spans = [span("2027-01-04T12:00:00Z", 600), span("2027-01-05T12:00:00Z", 599)]
  expect marks(spans, "2027-01-05T23:59:59Z") == [:earned, :open]
  expect marks(spans, "2027-01-07T00:00:00Z") == [:earned, :missed, :missed, :open]
}

test "a listener with no plays has only today" {
  expect Calendar([], at("2027-01-07T12:00:00Z"), token_a_week).dates() == [day("2027-01-07")]
}

test "the date spent flying to Sydney is skipped, even with a song on the plane" {
  monday = span("2027-01-04T20:00:00-08:00", 600)
  song = span("2027-01-05T00:30:00-08:00", 180)
  now = "2027-01-06T10:00:00+11:00"
  expect marks([monday], now) == [:earned, :skipped, :open]
  expect marks([monday, song], now) == [:earned, :skipped, :open]
}

test "the date that Samoa left out is skipped" {
  spans = [span("2011-12-29T23:50:00-10:00", 600), span("2011-12-31T00:00:00+14:00", 600)]
  expect marks(spans, "2011-12-31T09:00:00+14:00") == [:earned, :skipped, :earned]
}

test "flying back into yesterday opens it again" {
  sunday = span("2027-01-03T12:00:00+13:00", 600)
  tuesday = span("2027-01-05T01:00:00+13:00", 600)
  expect marks([sunday, tuesday], "2027-01-05T02:00:00+13:00") == [:earned, :missed, :earned]
  expect marks([sunday, tuesday], "2027-01-04T12:00:00-10:00") == [:earned, :open]

  monday = span("2027-01-04T13:00:00-10:00", 600)
  expect marks([sunday, tuesday, monday], "2027-01-04T14:00:00-10:00")
    == [:earned, :earned, :earned]
}
