// Lemmas that apply the comparison in compare.stet to the reports before and after an upload.
part of streaks

proof fn late_plays_count(
  rules: Rules,
  known: [Play],
  late: [Play],
  now: ClockTime,
  before: [Day],
  after: [Day],
) {
  require is_from_plays(before, rules, known, now), is_from_plays(after, rules, known + late, now)

  claim every day in before {
    date = day.date.day_number()
    if day.status == :covered
        and seconds_heard(known + late, now.instant, date) >= rules.minimum_in_force(date) {
      status_on(before, date) == :covered and status_on(after, date) == :earned
    }
  }

  spec only_adds = not heard.overlap_across_clocks(known, late) and keeps_skips(before, after)
  claim if only_adds { keeps_earnings(before, after) }

  if only_adds {
    prove every date: DayNumber {
      seconds_heard(known + late, now.instant, date) >= seconds_heard(known, now.instant, date)
    } by {
      heard.late_plays_only_add(known, late, now.instant, date)
    }

    more_seconds_keep_earnings(rules, known, known + late, now, before, after)
  }
}

proof fn improvements_pay_off(
  before: Report,
  after: Report,
  returned: [Date],
  rules: Rules,
  today: Int,
) {
  require is_sound(before.days, rules, today), is_sound(after.days, rules, today)
  require has_totals(before), has_totals(after)
  require every date in returned {
    status_on(before.days, date.day_number()) == :covered
      and status_on(after.days, date.day_number()) is :earned | :skipped
  }

  spec improves = keeps_earnings(before.days, after.days) and keeps_skips(before.days, after.days)
  claim if improves {
    after.current_streak >= before.current_streak
      and after.longest_streak >= before.longest_streak
      and after.tokens >= before.tokens
  } by {
    never_hurts(before, after, rules, today)
  }

  claim every date in returned {
    if improves {
      tokens_on(after.days, date.day_number()) > tokens_on(before.days, date.day_number())
        and if never_falls_short_after(before.days, date.day_number()) {
          after.tokens > before.tokens or has_filled_up(after, rules, date.day_number())
        }
    }
  } by {
    token_comes_back(before, after, rules, today, date.day_number())
  }
}
