// Proofs that compare two histories: one before a late upload, and one after it.
part of ledger

// Earning dates that weren't earned, or being excused dates that were missed, never leaves a
// listener with a shorter streak, a shorter longest streak or fewer tokens, then or on any later
// date.
pub proof fn earning_more_never_hurts(
  before: [Mark],
  after: [Mark],
  first: DayNumber,
  rules: Rules,
  until: Int,
) {
  require after.size == before.size, 0 <= until <= before.size
  require every i in 0..before.size { is_as_good(after[i], before[i]) }

  claim is_as_well_off(replay(after, first, rules)[until], replay(before, first, rules)[until])

  stays_ahead(
    before,
    after,
    first,
    rules,
    replay(before, first, rules),
    replay(after, first, rules),
    until,
  )
}

// When a date that took a token turns out to be earned, the listener has that token again. Until
// they next miss a date they stay a token ahead, or else have been full since.
pub proof fn token_is_returned(
  before: [Mark],
  after: [Mark],
  first: DayNumber,
  rules: Rules,
  date: Int,
  until: Int,
) {
  require 0 <= date < until <= before.size
  require replay(before, first, rules)[date].status_of(before[date]) == :covered
  require after == before.with_item_at(date, :earned)
  require every i in date + 1..until { before[i] != :missed }

  claim replay(after, first, rules)[date + 1].tokens > replay(before, first, rules)[date + 1].tokens
  claim replay(after, first, rules)[until].tokens > replay(before, first, rules)[until].tokens
    or rules.is_full_between(first + date, first + until, replay(after, first, rules)[until].tokens)

  spec was = replay(before, first, rules)
  spec now = replay(after, first, rules)
  stays_ahead(before, after, first, rules, was, now, date)
  keeps_the_token(before, after, first, rules, was, now, date, until)
}

pub spec fn is_as_good(mark: Mark, other: Mark) -> Bool {
  mark == other or mark == :earned or other == :missed
}

pub spec fn is_as_well_off(standing: Standing, other: Standing) -> Bool {
  standing.streak >= other.streak
    and standing.longest >= other.longest
    and standing.tokens >= other.tokens
}

// Whether `standing` has `extra` more tokens than `other` and as much progress, or more tokens yet.
spec fn leads_by(standing: Standing, other: Standing, extra: Int) -> Bool {
  standing.tokens > other.tokens + extra
    or (standing.tokens == other.tokens + extra and standing.progress >= other.progress)
}

proof fn stays_ahead(
  before: [Mark],
  after: [Mark],
  first: DayNumber,
  rules: Rules,
  was: [Standing],
  now: [Standing],
  i: Int,
) {
  require is_replay(before, first, rules, was), is_replay(after, first, rules, now)
  require after.size == before.size, 0 <= i <= before.size
  require every j in 0..before.size { is_as_good(after[j], before[j]) }

  claim is_as_well_off(now[i], was[i]) and leads_by(now[i], was[i], 0)

  if i > 0 { stays_ahead(before, after, first, rules, was, now, i - 1) }
}

proof fn keeps_the_token(
  before: [Mark],
  after: [Mark],
  first: DayNumber,
  rules: Rules,
  was: [Standing],
  now: [Standing],
  date: Int,
  i: Int,
) {
  require is_replay(before, first, rules, was), is_replay(after, first, rules, now)
  require 0 <= date < i <= before.size, after == before.with_item_at(date, :earned)
  require before[date] == :missed and was[date].tokens > 0
  require every j in date + 1..i { before[j] != :missed }

  claim leads_by(now[i], was[i], 1) or rules.is_full_between(first + date, first + i, now[i].tokens)

  if i == date + 1 {
    stays_ahead(before, after, first, rules, was, now, date)
  } else {
    keeps_the_token(before, after, first, rules, was, now, date, i - 1)
  }
}
