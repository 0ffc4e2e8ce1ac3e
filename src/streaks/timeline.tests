import ./helpers { at, play, span }

const noon = "2027-01-07T12:00:00Z"
const evening = at("2027-01-07T18:00:00Z").instant

// These are the same instant as `noon`.
const noon_to_the_east = "2027-01-07T13:00:00+01:00"
const noon_to_the_west = "2027-01-07T11:00:00-01:00"

test "seconds on two devices at once count once" {
  expect merge([play("2027-01-07T12:00:50Z", 100), play(noon, 100)], evening)
    == [span(noon, 100), span("2027-01-07T12:01:40Z", 50)]
  expect merge([play(noon, 100), play(noon, 100), play("2027-01-07T12:00:20Z", 10)], evening)
    == [span(noon, 100)]
}

test "shared seconds go to the play that began first, or else to the one further west" {
  expect merge([play("2027-01-07T11:00:50-01:00", 100), play(noon_to_the_east, 100)], evening)
    == [span(noon_to_the_east, 100), span("2027-01-07T11:01:40-01:00", 50)]
  expect merge([play(noon_to_the_east, 100), play(noon_to_the_west, 100)], evening)
    == [span(noon_to_the_west, 100)]
}

test "seconds that haven't happened yet don't count" {
  now = at("2027-01-07T12:01:40Z").instant
  expect merge([play(noon, Int.max_value()), play("2027-01-07T12:08:20Z", 10)], now)
    == [span(noon, 100)]
  expect merge([play("2027-01-07T12:01:40Z", 10)], now).is_empty()
}

test "a play of no seconds is ignored" { expect merge([play(noon, 0)], evening).is_empty() }

test "shared seconds go to the device that began first, or else to the one further west" {
  expect merge([play("2027-01-07T12:00:50Z", 100, "car"), play(noon, 100, "tv")], evening)
    == [span(noon, 100, "tv"), span("2027-01-07T12:01:40Z", 50, "car")]
  expect merge([play(noon_to_the_east, 100, "car"), play(noon_to_the_west, 100, "tv")], evening)
    == [span(noon_to_the_west, 100, "tv")]
}

test "devices that begin together on one clock go by name, in either order of arrival" {
  plays = [
    play(noon, 300, "watch"),
    play(noon, 200, each(none, "", "unknown")),
    play(noon, 100, "tv"),
  ]
  spans = [
    span(noon, 100, "tv"),
    span("2027-01-07T12:01:40Z", 100),
    span("2027-01-07T12:03:20Z", 100, "watch"),
  ]
  expect merge(plays, evening) == spans
  expect merge(plays.reversed(), evening) == spans
}
