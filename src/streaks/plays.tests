fn play(start: Instant, seconds: Seconds, offset: Offset = 0, device: Str? = none) -> Play {
  Play { start: ClockTime { instant: start, offset }, seconds, device }
}

fn span(start: Instant, end: Instant, offset: Offset = 0, device: Str = "unknown") -> Span {
  Span { start, end, offset, device }
}

test "seconds on two devices at once count once" {
  expect merge([play(50, 100), play(0, 100)], 999) == [span(0, 100), span(100, 150)]
  expect merge([play(0, 100), play(0, 100), play(20, 10)], 999) == [span(0, 100)]
}

test "shared seconds go to the play that began first, or else to the one further west" {
  expect merge([play(50, 100, -60), play(0, 100, 60)], 999)
    == [span(0, 100, 60), span(100, 150, -60)]
  expect merge([play(0, 100, 60), play(0, 100, -60)], 999) == [span(0, 100, -60)]
}

test "seconds that haven't happened yet don't count" {
  expect merge([play(0, Int.max_value()), play(500, 10)], 100) == [span(0, 100)]
  expect merge([play(100, 10)], 100).is_empty()
}

test "a play of no seconds is ignored" { expect merge([play(5, 0)], 100).is_empty() }

test "shared seconds go to the device that began first, or else to the one further west" {
  expect merge([play(50, 100, device: "car"), play(0, 100, device: "tv")], 999)
    == [span(0, 100, device: "tv"), span(100, 150, device: "car")]
  expect merge([play(0, 100, 60, "car"), play(0, 100, -60, "tv")], 999) == [span(0, 100, -60, "tv")]
}

test "devices that begin together on one clock go by name, in either order of arrival" {
  plays = [
    play(0, 300, device: "watch"),
    play(0, 200, device: each(none, "", "unknown")),
    play(0, 100, device: "tv"),
  ]
  spans = [span(0, 100, device: "tv"), span(100, 200), span(200, 300, device: "watch")]
  expect merge(plays, 999) == spans
  expect merge(plays.reversed(), 999) == spans
}
