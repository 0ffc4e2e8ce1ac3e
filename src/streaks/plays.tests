fn play(start: Instant, seconds: Seconds, offset: Offset = 0) -> Play {
  Play { start: ClockTime { instant: start, offset }, seconds }
}

fn span(start: Instant, end: Instant, offset: Offset = 0) -> Span { Span { start, end, offset } }

test "seconds on two devices at once count once" {
  expect merge([play(50, 100), play(0, 100)], 999) == [span(0, 100), span(100, 150)]
  expect merge([play(0, 100), play(0, 100), play(20, 10)], 999) == [span(0, 100)]
}

test "shared seconds go to the play that began first, or else to the one further west" {
  expect merge([play(50, 100, -60), play(0, 100, 60)], 999)
    == [span(0, 100, 60), span(100, 150, -60)]
  expect merge([play(0, 100, 60), play(0, 100, -60)], 999) == [span(0, 100, -60)]
}

test "seconds that haven't happened yet don't count" {
  expect merge([play(0, Int.max_value()), play(500, 10)], 100) == [span(0, 100)]
  expect merge([play(100, 10)], 100).is_empty()
}

test "a play of no seconds is ignored" { expect merge([play(5, 0)], 100).is_empty() }
