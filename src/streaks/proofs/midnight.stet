// Lemmas that compare a report with the one at the next midnight, when no date is skipped.
part of streaks

// Whether the second list of days is the first one after midnight, with nothing more played.
spec fn is_a_night_later(before: [Day], after: [Day], today: Int) -> Bool {
  keeps_earnings(before, after)
    and (every day in before + after { day.status != :skipped })
    and every day in after {
      if day.status == :earned and day.date.day_number() <= today {
        status_on(before, day.date.day_number()) == :earned
      }
    }
}

proof fn midnight_keeps_earnings(
  rules: Rules,
  plays: [Play],
  now: ClockTime,
  midnight: ClockTime,
  before: [Day],
  after: [Day],
) {
  require is_from_plays(before, rules, plays, now), is_from_plays(after, rules, plays, midnight)
  require midnight.date() == now.date() + 1
  require every day in before { day.status != :skipped },
    every day in after { day.status != :skipped }
  require every date: DayNumber {
    seconds_heard(plays, midnight.instant, date) == seconds_heard(plays, now.instant, date)
  }

  claim is_a_night_later(before, after, now.date())

  spec last = after[after.size - 1].date.day_number()
  prove if after[after.size - 1].status == :open { status_on(before, last) == :open }
}

proof fn midnight_settles_today(before: Report, after: Report, rules: Rules, today: Int) {
  require is_sound(before.days, rules, today), is_sound(after.days, rules, today + 1)
  require has_totals(before), has_totals(after), is_a_night_later(before.days, after.days, today)

  spec (was, now) = (before.days, after.days)
  claim if status_on(was, today) == :earned {
    status_on(now, today) == :earned
      and after.current_streak >= before.current_streak > 0
      and after.tokens >= before.tokens
  }

  claim if status_on(was, today) == :open and before.tokens > 0 {
    status_on(now, today) == :covered
      and after.current_streak >= before.current_streak > 0
      and tokens_on(now, today) == before.tokens - 1
  }

  claim if status_on(was, today) == :open and before.tokens == 0 {
    status_on(now, today) == :missed
  }

  spec end = end_of_both(was, now)

  // Today is the one date on which the two reports can part.
  one_date(was, rules, today)
  one_date(now, rules, today)  // By midnight it's over.
  if status_on(was, today) == :earned {
    no_worse_off(was, now, rules, end)
    streak_lasts(was, rules, today, end)
  } else {
    no_worse_off(was, now, rules, today - 1)
    no_worse_off(now, was, rules, today - 1)
    streak_lasts(now, rules, today, end)
  }
}

proof fn streak_lasts(days: [Day], rules: Rules, from: Int, until: Int) {
  require adds_up(days, rules), from <= until
  require every date in from + 1..until + 1 { status_on(days, date) != :missed }

  claim streak_on(days, until) >= streak_on(days, from)
  decreases until - from

  if from < until { streak_lasts(days, rules, from, until - 1) }
}
