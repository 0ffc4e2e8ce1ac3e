// Lemmas that compare the days of two reports, date by date.
part of streaks

// What `report` claims of its days alone.
spec fn is_sound(days: [Day], rules: Rules, today: Int) -> Bool {
  is_run_of_dates(days, today) and adds_up(days, rules) and every i in 0..days.size {
    (if days[i].status is :covered | :missed { first_date(days) + i < today })
      and if days[i].status == :open { first_date(days) + i >= today and i == days.size - 1 }
  }
}

// Whether these savings have `extra` more tokens than the other and as much progress, or more
// tokens yet. No amount of progress is worth more than one token, whatever the price becomes.
spec fn Savings.leads_by(self, other: Savings, extra: Int) -> Bool {
  @tokens > other.tokens + extra
    or (@tokens == other.tokens + extra and @progress >= other.progress)
}

// Only a streak has savings.
spec fn Savings.fits(self, streak: Int) -> Bool {
  streak >= 0 and @tokens >= 0 and @progress >= 0 and (streak > 0 or @tokens + @progress == 0)
}

proof fn stays_in_bounds(days: [Day], rules: Rules, count: Int) {
  require adds_up(days, rules), 0 <= count <= days.size

  claim savings_after(days, count, rules).fits(streak_after(days, count))

  if count > 0 { stays_in_bounds(days, rules, count - 1) }
}

// What one date does to the streak and the savings, whether or not it's among the days.
proof fn one_date(days: [Day], rules: Rules, date: Int) {
  require adds_up(days, rules)

  spec (streak, saved) = (streak_on(days, date - 1), savings_on(days, date - 1, rules))
  spec (next_streak, next_saved) = (streak_on(days, date), savings_on(days, date, rules))
  claim saved.fits(streak)
  claim match status_on(days, date) {
    :earned =>
      next_streak == streak + 1 and next_saved == saved.after_earning(rules.tokens_in_force(date))
    :skipped | :open => next_streak == streak and next_saved == saved
    :covered => saved.tokens > 0
      and next_streak == streak
      and next_saved == Savings { ..saved, tokens: saved.tokens - 1 }
    :missed => saved.tokens == 0
      and next_streak == 0
      and next_saved == Savings { tokens: 0, progress: 0 }
  }

  stays_in_bounds(days, rules, days_until(days, date - 1))
}

proof fn no_worse_off(before: [Day], after: [Day], rules: Rules, until: Int) {
  require adds_up(before, rules), adds_up(after, rules)
  require every date in start_of_both(before, after)..until + 1 {
    worth(status_on(after, date)) >= worth(status_on(before, date))
  }

  claim streak_on(after, until) >= streak_on(before, until)
  claim savings_on(after, until, rules).leads_by(savings_on(before, until, rules), 0)
  decreases max(0, until + 1 - start_of_both(before, after))

  if until >= start_of_both(before, after) {
    no_worse_off(before, after, rules, until - 1)
    one_date(before, rules, until)
  }
}

spec fn has_totals(report: Report) -> Bool {
  report.current_streak == report.days.last()?.streak
    and report.tokens == report.days.last()?.tokens
    and report.longest_streak == report.days.map(day => day.streak).max()
}

spec fn is_an_improvement(before: Report, after: Report, rules: Rules, today: Int) -> Bool {
  is_sound(before.days, rules, today)
    and is_sound(after.days, rules, today)
    and has_totals(before)
    and has_totals(after)
    and keeps_earnings(before.days, after.days)
    and keeps_skips(before.days, after.days)
}

proof fn never_hurts(before: Report, after: Report, rules: Rules, today: Int) {
  require is_an_improvement(before, after, rules, today)

  claim after.current_streak >= before.current_streak
  claim after.longest_streak >= before.longest_streak
  claim after.tokens >= before.tokens

  earning_more_never_hurts(before.days, after.days, rules, end_of_both(before.days, after.days))
}

// From the date whose token came back, the listener is a token ahead or has been full, until they
// fall short.
proof fn stays_a_token_ahead(before: [Day], after: [Day], rules: Rules, date: Int, until: Int) {
  require adds_up(before, rules), adds_up(after, rules), no_date_is_worse(before, after)
  require status_on(before, date) == :covered, status_on(after, date) is :earned | :skipped
  require date <= until, every later in date + 1..until + 1 { worth(status_on(before, later)) > 0 }

  spec saved = savings_on(after, until, rules)
  claim saved.leads_by(savings_on(before, until, rules), 1)
    or rules.is_full_between(date, min(until + 1, first_date(after) + after.size), saved.tokens)

  decreases until - date

  // Both histories move on by one date.
  one_date(before, rules, until)
  one_date(after, rules, until)
  if until == date {
    no_worse_off(before, after, rules, date - 1)
  } else {
    stays_a_token_ahead(before, after, rules, date, until - 1)
  }
}

proof fn token_comes_back(before: Report, after: Report, rules: Rules, today: Int, date: Int) {
  require is_an_improvement(before, after, rules, today)
  require status_on(before.days, date) == :covered,
    status_on(after.days, date) is :earned | :skipped

  claim tokens_on(after.days, date) > tokens_on(before.days, date)
  claim if never_falls_short_after(before.days, date) {
    after.tokens > before.tokens or has_filled_up(after, rules, date)
  }

  spec (was, now) = (before.days, after.days)
  token_is_returned(was, now, rules, date, date)
  if never_falls_short_after(was, date) {
    token_is_returned(was, now, rules, date, end_of_both(was, now))
  }
}

// What `report` claims of its days and the plays.
spec fn is_from_plays(days: [Day], rules: Rules, plays: [Play], now: ClockTime) -> Bool {
  is_sound(days, rules, now.date())
    and (every day in days {
      (day.status == :earned)
        == (seconds_heard(plays, now.instant, day.date.day_number())
          >= rules.minimum_in_force(day.date.day_number()))
    })
    and every date: DayNumber {
      if seconds_heard(plays, now.instant, date) > 0 {
        first_date(days) <= date
          and (date < first_date(days) + days.size or days.last()?.status == :open)
      }
    }
}

proof fn more_seconds_keep_earnings(
  rules: Rules,
  fewer: [Play],
  more: [Play],
  now: ClockTime,
  before: [Day],
  after: [Day],
) {
  require is_from_plays(before, rules, fewer, now), is_from_plays(after, rules, more, now)
  require keeps_skips(before, after)
  require every date: DayNumber {
    seconds_heard(more, now.instant, date) >= seconds_heard(fewer, now.instant, date)
  }

  claim keeps_earnings(before, after)

  spec last = after[after.size - 1].date.day_number()
  prove if after[after.size - 1].status == :open { status_on(before, last) == :open }
}
