// The terms that the claims of `report` and `upload` are written in. Nothing here runs.
part of streaks

// Whether the days are one unbroken run of dates, with today among them.
pub spec fn is_run_of_dates(days: [Day], today: Int) -> Bool {
  days.size > 0
    and first_date(days) <= today < first_date(days) + days.size
    and every i in 0..days.size { days[i].date.day_number() == first_date(days) + i }
}

pub spec fn first_date(days: [Day]) -> DayNumber { days.first()?.date.day_number() else 0 }

// Returns the earned days among the first `count`, since the last one that was missed.
pub spec fn streak_after(days: [Day], count: Int) -> Int {
  if not (0 < count <= days.size) { return 0 }
  match days[count - 1].status {
    :earned => streak_after(days, count - 1) + 1
    :missed => 0
    :skipped | :covered | :open => streak_after(days, count - 1)
  }
}

// The tokens held, and the earned days toward the next.
pub spec data Savings { tokens: Int, progress: Int }

pub spec fn Savings.after_earning(self, rules: TokenRules) -> Savings {
  if @tokens >= rules.max_held {
    self
  } else if @progress + 1 >= rules.days_per_token {
    Savings { tokens: @tokens + 1, progress: 0 }
  } else {
    Savings { tokens: @tokens, progress: @progress + 1 }
  }
}

// Returns what the listener has saved after the first `count` days, each under its own rules.
pub spec fn savings_after(days: [Day], count: Int, rules: Rules) -> Savings {
  if not (0 < count <= days.size) { return Savings { tokens: 0, progress: 0 } }
  before = savings_after(days, count - 1, rules)
  match days[count - 1].status {
    :earned => before.after_earning(rules.tokens_in_force(first_date(days) + count - 1))
    :covered => Savings { tokens: before.tokens - 1, progress: before.progress }
    :missed => Savings { tokens: 0, progress: 0 }
    :skipped | :open => before
  }
}

// Whether each day's streak and tokens follow from the statuses so far, and a date that fell short
// took a token exactly if there was one.
pub spec fn adds_up(days: [Day], rules: Rules) -> Bool {
  every i in 0..days.size {
    had_token = savings_after(days, i, rules).tokens > 0
    days[i].streak == streak_after(days, i + 1)
      and days[i].tokens == savings_after(days, i + 1, rules).tokens
      and (if days[i].status == :covered { had_token })
      and (if days[i].status == :missed { not had_token })
  }
}

// Whether the listener was last heard at `left`, and next seen at `arrived` on a clock 9 hours or
// more ahead. That's when they next played something, or now if they've played nothing since.
pub spec fn is_jump(left: ClockTime, arrived: ClockTime, plays: [Play], now: ClockTime) -> Bool {
  arrived.offset - left.offset >= 540
    and left.instant < arrived.instant
    and is_on_clock(plays, left.instant, left.offset)
    and (every second in left.instant + 1..arrived.instant { not is_played(plays, second) })
    and (arrived == now
      or (arrived.instant < now.instant and is_on_clock(plays, arrived.instant, arrived.offset)))
}

// Whether some play's clock is 9 hours or more behind another's, or behind the listener's now.
pub spec fn has_distant_clocks(plays: [Play], now: ClockTime) -> Bool {
  any play in plays {
    now.offset - play.start.offset >= 540
      or any other in plays { other.start.offset - play.start.offset >= 540 }
  }
}

// Whether some journey may excuse each of the skipped days.
pub spec fn skips_fairly(days: [Day], journeys: [travel.Journey], today: Int) -> Bool {
  every day in days {
    date = day.date.day_number()
    if day.status == :skipped {
      any journey in journeys {
        skips.may_excuse(journey, date, today, passage => costs_nothing(passage, days))
      }
    }
  }
}

// Whether none of the passage's dates is missed or takes a token.
pub spec fn costs_nothing(passage: travel.Passage, days: [Day]) -> Bool {
  every day in days {
    if passage.includes(day.date.day_number()) { day.status is :earned | :skipped | :open }
  }
}

// Dates before the first day count as missed, and those after the last are still open.
pub spec fn status_on(days: [Day], date: Int) -> Status {
  if date < first_date(days) {
    :missed
  } else {
    days.get(date - first_date(days))?.status else :open
  }
}

// Returns the tokens held once this date has been counted.
pub spec fn tokens_on(days: [Day], date: Int) -> Int {
  days.get(date - first_date(days))?.tokens else 0
}

// Returns how many of the days are on or before this date.
pub spec fn days_until(days: [Day], date: Int) -> Int {
  max(0, min(date + 1 - first_date(days), days.size))
}

pub spec fn streak_on(days: [Day], date: Int) -> Int { streak_after(days, days_until(days, date)) }

pub spec fn savings_on(days: [Day], date: Int, rules: Rules) -> Savings {
  savings_after(days, days_until(days, date), rules)
}

// Returns the longest streak up to this date.
pub spec fn longest_on(days: [Day], date: Int) -> Int {
  days[..days_until(days, date)].map(day => day.streak).max() else 0
}

// Ranks how a date went. Whether there was a token for it makes no difference.
pub spec fn worth(status: Status) -> Int {
  match status {
    :earned => 2
    :skipped | :open => 1
    :covered | :missed => 0
  }
}

// Whether each date went at least as well in `after` as in `before`.
pub spec fn no_date_is_worse(before: [Day], after: [Day]) -> Bool {
  every date in start_of_both(before, after)..end_of_both(before, after) {
    worth(status_on(after, date)) >= worth(status_on(before, date))
  }
}

pub spec fn start_of_both(before: [Day], after: [Day]) -> Int {
  min(first_date(before), first_date(after))
}

pub spec fn end_of_both(before: [Day], after: [Day]) -> Int {
  max(first_date(before) + before.size, first_date(after) + after.size)
}

// Whether each date that was skipped still is, or else is earned.
pub spec fn keeps_skips(before: [Day], after: [Day]) -> Bool {
  every day in before {
    if day.status == :skipped {
      status_on(after, day.date.day_number()) is :earned | :skipped
    }
  }
}

pub spec fn keeps_earnings(before: [Day], after: [Day]) -> Bool {
  every day in before {
    if day.status == :earned { status_on(after, day.date.day_number()) == :earned }
  }
}

pub spec fn skip_alike_before(one: [Day], other: [Day], from: Int) -> Bool {
  every date: Int {
    if date < from {
      (status_on(one, date) == :skipped) == (status_on(other, date) == :skipped)
    }
  }
}

// Whether each date before this one has the same status, streak and tokens in both.
pub spec fn match_before(one: [Day], other: [Day], from: Int) -> Bool {
  (every date: Int {
    date >= from or status_on(one, date) == status_on(other, date)
  })
    and every day in one {
      every twin in other {
        if twin.date == day.date and day.date.day_number() < from {
          twin.streak == day.streak and twin.tokens == day.tokens
        }
      }
    }
}

pub spec fn never_falls_short_after(days: [Day], date: Int) -> Bool {
  every day in days {
    if day.date.day_number() > date { day.status is :earned | :skipped | :open }
  }
}

// Whether the tokens held now reach the limit of one of the report's dates after this one.
pub spec fn has_filled_up(report: Report, rules: Rules, date: Int) -> Bool {
  rules.is_full_between(date, first_date(report.days) + report.days.size, report.tokens)
}

// Whether the day was earned with this milestone in force, and a streak at least that long.
pub spec fn Day.reaches(self, length: Length, rules: Rules) -> Bool {
  @status == :earned
    and @streak >= length
    and rules.milestones_in_force(@date.day_number()).has(length)
}

// Whether the milestones are the lengths that some day reached, each once, with its first date.
pub spec fn are_milestones(reached: [Milestone], rules: Rules, days: [Day]) -> Bool {
  are_first_reached(reached, rules, days) and has_all_reached(reached, rules, days)
}

pub spec fn are_first_reached(reached: [Milestone], rules: Rules, days: [Day]) -> Bool {
  reached.all_distinct(milestone => milestone.days)
    and is_by_date_and_length(reached)
    and every milestone in reached {
      days.first_where(day => day.reaches(milestone.days, rules))?.date == milestone.date
    }
}

pub spec fn has_all_reached(reached: [Milestone], rules: Rules, days: [Day]) -> Bool {
  every day in days {
    every length: Length {
      if day.reaches(length, rules) { reached.any(milestone => milestone.days == length) }
    }
  }
}

pub spec fn is_by_date_and_length(reached: [Milestone]) -> Bool {
  every i in 1..reached.size {
    (one, next) = (reached[i - 1], reached[i])
    one.date.day_number() < next.date.day_number()
      or (one.date == next.date and one.days < next.days)
  }
}
