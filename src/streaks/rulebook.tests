import ./helpers { date, day, token_a_week }

const weekly = token_a_week.tokens
const scarce = TokenRules { days_per_token: 30, max_held: 1 }
const first = Rules { ..token_a_week, milestones: [3, 7] }

fn settings_on(rules: Rules, text: Str) -> (Int, TokenRules, List<Length>) {
  (rules.minimum_on(day(text)), rules.tokens_on(day(text)), rules.milestones_on(day(text)))
}

test "a change replaces the settings that it gives, from its date, whatever its place in the list" {
  var given = [
    Change { from: date("2027-02-01"), daily_minimum_seconds: 900 },
    Change { from: date("2027-02-02"), tokens: scarce, milestones: [5] },
    Change { from: date("2027-03-01"), daily_minimum_seconds: 300, milestones: [] },
  ]

  given.swap(0, each(0..3))
  given.swap(1, each(1..3))
  rules = Rules { ..first, changes: Changes(given) }
  expect settings_on(rules, "2027-01-31") == (600, weekly, [3, 7])
  expect settings_on(rules, "2027-02-01") == (900, weekly, [3, 7])
  expect settings_on(rules, "2027-02-02") == (900, scarce, [5])
  expect settings_on(rules, "2027-02-28") == (900, scarce, [5])
  expect settings_on(rules, "9999-12-31") == (300, scarce, [])
}

test "two changes with one date are refused, even if they agree" {
  fourth = date("2027-01-04")
  raise = Change { from: fourth, daily_minimum_seconds: 900 }
  other = each(raise, Change { from: fourth, milestones: [3] })
  expect Changes([
    raise,
    Change { ..raise, from: date("2027-01-09") },
    other,
  ]) fails InvalidChange.same_date(Date { year: 2027, month: 1, day: 4 })
}

test "a change with no setting is refused" {
  expect Changes([Change { from: date("2027-01-04") }]) fails InvalidChange.no_setting(Date {
    year: 2027,
    month: 1,
    day: 4,
  })
}
