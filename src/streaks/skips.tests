import ./travel { direct }

fn skipped_by(journeys: [Journey], earned: [DayNumber], today: Int = 10) -> List<DayNumber> {
  skipped_dates(journeys, Set.of(earned), today).keys().sorted()
}

test "a jump skips a date in between, or else the first date, or else the last" {
  journey = direct(1, 3)
  expect skipped_by([journey], []) == [2]
  expect skipped_by([journey], [2]) == [1]
  expect skipped_by([journey], [1, 2]) == [3]
  expect skipped_by([journey], [1, 2, 3]).is_empty()
}

test "a journey skips one of its jump's own dates, or else the nearest before, or else after" {
  journey = Journey { ..direct(3, 6), whole: Passage { left: 0, arrived: 9 } }
  in_order: List<DayNumber> = [4, 5, 3, 6, 2, 1, 7, 8, 0, 9]
  for i, date in in_order { expect skipped_by([journey], in_order[..i]) == [date] }
}

test "a jump's own date that isn't over comes after the journey's that are" {
  journey = Journey { ..direct(3, 4), whole: Passage { left: 1, arrived: 4 } }
  expect skipped_by([journey], [3], today: 4) == [2]
  expect skipped_by([journey], [2, 3], today: 4) == [1]
  expect skipped_by([journey], [3], today: 5) == [4]
}

test "a date that isn't over comes after all those that are, and then in the same order" {
  journey = direct(1, 3)
  expect skipped_by([journey], [], today: 1) == [2]
  expect skipped_by([journey], [], today: 2) == [1]
  expect skipped_by([journey], [1], today: 2) == [2]
  expect skipped_by([journey], [], today: 3) == [2]
}

test "one jump doesn't excuse a week of silence" {
  expect skipped_by([direct(1, 9)], [1, 9]) == [2]
}

test "two jumps don't spend themselves on the same date" {
  journeys = [direct(1, 2), direct(2, 3)]
  expect skipped_by(journeys, [1]) == [2, 3]
}
