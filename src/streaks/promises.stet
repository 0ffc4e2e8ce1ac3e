// Rules that compare two reports, proved for all plays and times.
part of streaks

// Earning dates that weren't earned, or being excused dates that fell short, never leaves a
// listener with a shorter streak, a shorter longest streak or fewer tokens, on any date. This holds
// of any days that add up, as those of every report do, and `upload` relies on it.
pub proof fn earning_more_never_hurts(before: [Day], after: [Day], rules: Rules, date: Int) {
  require adds_up(before, rules), adds_up(after, rules), no_date_is_worse(before, after)

  claim streak_on(after, date) >= streak_on(before, date)
  claim longest_on(after, date) >= longest_on(before, date)
  claim savings_on(after, date, rules).tokens >= savings_on(before, date, rules).tokens

  no_worse_off(before, after, rules, date)
  prove every i in 0..days_until(before, date) { before[i].streak <= longest_on(after, date) } by {
    no_worse_off(before, after, rules, first_date(before) + i)
  }
}

// When a date that took a token turns out to need none, the listener has that token again. Until
// they next fall short they stay a token ahead, or else have been full since.
pub proof fn token_is_returned(before: [Day], after: [Day], rules: Rules, date: Int, until: Int) {
  require adds_up(before, rules), adds_up(after, rules), no_date_is_worse(before, after)
  require status_on(before, date) == :covered, status_on(after, date) is :earned | :skipped
  require date <= until, every later in date + 1..until + 1 { worth(status_on(before, later)) > 0 }

  spec tokens = savings_on(after, until, rules).tokens
  claim tokens_on(after, date) > tokens_on(before, date)
  claim tokens > savings_on(before, until, rules).tokens
    or rules.is_full_between(date, min(until + 1, first_date(after) + after.size), tokens)

  stays_a_token_ahead(before, after, rules, date, date)
  stays_a_token_ahead(before, after, rules, date, until)
}

// Neither the order of plays nor sending them again changes any date's seconds. Nor does it change
// the streaks or the tokens of a listener whose clocks are less than 9 hours apart.
pub proof fn order_and_repeats_change_nothing(
  rules: Rules,
  plays: [Play],
  resent: [Play],
  now: ClockTime,
) {
  require every play in plays { resent.has(play) }, every play in resent { plays.has(play) }

  spec (one, other) = (report(rules, plays, now), report(rules, resent, now))
  claim every day in other.days {
    day.seconds == seconds_heard(plays, now.instant, day.date.day_number())
  }

  claim if not has_distant_clocks(plays, now) {
    (one.current_streak, one.longest_streak, one.tokens)
      == (other.current_streak, other.longest_streak, other.tokens)
  }

  prove every date: DayNumber {
    seconds_heard(resent, now.instant, date) == seconds_heard(plays, now.instant, date)
  } by {
    heard.same_plays_same_seconds(plays, resent, now.instant, date)
  }

  if not has_distant_clocks(plays, now) {
    prove not has_distant_clocks(resent, now)
    more_seconds_keep_earnings(rules, plays, resent, now, one.days, other.days)
    more_seconds_keep_earnings(rules, resent, plays, now, other.days, one.days)
    never_hurts(one, other, rules, now.date())
    never_hurts(other, one, rules, now.date())
  }
}

// A listener who starts playing now, and stops by midnight, earns today exactly if they play the
// seconds that the report said were needed.
pub proof fn playing_what_is_needed_earns_today(
  rules: Rules,
  plays: [Play],
  now: ClockTime,
  seconds: Seconds,
  later: ClockTime,
) {
  require heard.all_ended(plays, now.instant), plays.size < 1 << 48
  require later.offset == now.offset, later.instant == now.instant + seconds

  spec today = report(rules, plays, now).today
  spec after = report(rules, plays + [Play { start: now, seconds }], later)
  claim if seconds <= today.seconds_left {
    (status_on(after.days, now.date()) == :earned) == (seconds >= today.seconds_needed)
  }

  if seconds <= today.seconds_left {
    heard.playing_adds_its_seconds(plays, Play { start: now, seconds })
  }
}

// If nothing more is played, the report at midnight is what the outlook said. This leaves out
// listeners with clocks 9 hours apart, for whom outlook.tests tries the same.
pub proof fn outlook_comes_true(rules: Rules, plays: [Play], now: ClockTime, midnight: ClockTime) {
  require heard.all_ended(plays, now.instant), not has_distant_clocks(plays, now)
  require midnight.offset == now.offset, midnight.instant == now.instant + now.seconds_left()

  spec (before, after) = (report(rules, plays, now), report(rules, plays, midnight))
  spec today = now.date()
  spec status = status_on(after.days, today)
  spec is_kept = after.current_streak >= before.current_streak > 0
  claim match before.today.outlook {
    :safe => status == :earned and is_kept and after.tokens >= before.tokens
    :spends_token =>
      status == :covered and is_kept and tokens_on(after.days, today) == before.tokens - 1
    :streak_ends => status == :missed and before.current_streak > 0
    :no_streak => status == :missed and before.current_streak == 0
  }

  prove every date: DayNumber {
    seconds_heard(plays, midnight.instant, date) == seconds_heard(plays, now.instant, date)
  } by {
    heard.waiting_adds_nothing(plays, now.instant, midnight.instant, date)
  }

  midnight_keeps_earnings(rules, plays, now, midnight, before.days, after.days)
  midnight_settles_today(before, after, rules, today)
}

// Adding a change alters no earlier date's status, streak, tokens or milestones, unless it moves a
// skip to or from one of them. Which changes can move a skip is tried in changes.tests.
pub proof fn a_change_leaves_the_past_alone(
  rules: Rules,
  given: [Change],
  change: Change,
  changes: Changes,
  plays: [Play],
  now: ClockTime,
) {
  require rules.changes.are(given), changes.are(given + [change])

  spec changed = Rules { ..rules, changes }
  spec (before, after) = (report(rules, plays, now), report(changed, plays, now))
  spec from = change.from.day_number()
  spec moves_no_skip = skip_alike_before(before.days, after.days, from)
  claim if moves_no_skip { match_before(before.days, after.days, from) }
  claim if moves_no_skip {
    every milestone: Milestone {
      if milestone.date.day_number() < from {
        before.milestones.has(milestone) == after.milestones.has(milestone)
      }
    }
  }

  if moves_no_skip {
    rulebook.change_waits_for_its_date(rules, given, change, changes)
    past_days_match(rules, changed, plays, now, before.days, after.days, from)
    prove every milestone in before.milestones {
      if milestone.date.day_number() < from { after.milestones.has(milestone) }
    } by {
      past_milestone_stays(rules, changed, before, after, from, milestone)
    }

    prove every milestone in after.milestones {
      if milestone.date.day_number() < from { before.milestones.has(milestone) }
    } by {
      past_milestone_stays(changed, rules, after, before, from, milestone)
    }
  }
}
