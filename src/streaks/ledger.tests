import ./helpers { no_tokens, token_in_three }

// Each character is a date: x is earned, - is missed, > is skipped and ? is open.
fn standing_after(dates: Str, rules: Rules = token_in_three) -> Standing {
  marks = dates.bytes.map(symbol => match symbol {
    'x' => Mark.earned
    '-' => Mark.missed
    '>' => Mark.skipped
    else => Mark.open
  })

  replay(marks, 0, rules)[marks.size]
}

test "every third earned day brings a token" {
  expect standing_after("xx") == Standing { streak: 2, longest: 2, progress: 2 }
  expect standing_after("xxx") == Standing { streak: 3, longest: 3, tokens: 1 }
}

test "a token keeps the streak, but doesn't lengthen it" {
  expect standing_after("xxx-x") == Standing { streak: 4, longest: 4, progress: 1 }
}

test "a gap longer than the tokens breaks the streak, and the longest is remembered" {
  expect standing_after("xxxxxxx--").streak == 7
  expect standing_after("xxxxxxx---x") == Standing { streak: 1, longest: 7, progress: 1 }
}

test "skipped and open dates change nothing" {
  expect standing_after("xx>xx?") == standing_after("xxxx")
}

test "progress waits while the listener is full" {
  expect standing_after("xxxxxxxx") == Standing { streak: 8, longest: 8, tokens: 2 }
  expect standing_after("xxxxxxxx-xx").tokens == 1
  expect standing_after("xxxxxxxx-xxx").tokens == 2
}

test "a service can do without tokens" {
  expect standing_after("xxx-", no_tokens) == Standing { longest: 3 }
}
